// Who may see and do what. Queries and mutations get their rows from these functions, and don't
// test the user themselves. Only the owner's invitation makes an account, so every `User` works at
// the farm.
import calls
import server/backend { Staff, Tx, User }
import ./roles
import ./state { Buyer, State }

// Everyone at the farm shares one book. The buyers come with their ids.
pub fn buyers(db: State, _user: User) -> List<(Text, Buyer)> { db.buyers.all().to_list() }

pub fn buyer(db: State, _user: User, id: Str) -> Buyer { find_buyer(db, id) }

pub fn buyer_for_owner(db: State, _staff: Staff, id: Str) -> Buyer { find_buyer(db, id) }

fn find_buyer(db: State, id: Str) -> Buyer {
  db.buyers.get(id) else fail calls.not_found("That buyer isn't in the book.")
}

// This is for orders and calls. The page asks it too, so it offers only what the server allows.
pub fn may_remove(user_id: Str, rank: Int, entered_by: Str) -> Bool {
  user_id == entered_by or roles.is_owner(rank)
}

pub fn check_may_remove(tx: Tx, entered_by: Str) {
  if not may_remove(tx.user_id, tx.role, entered_by) {
    fail calls.forbidden("Only whoever entered that, or the owner, can remove it.")
  }
}
