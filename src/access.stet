// Who may see and do what. Queries and mutations get their rows from these functions, and don't
// test the user themselves. Only the owner's invitation makes an account, so every `User` works at
// the farm.
import calls
import server/backend { Staff, Tx, User }
import server/private_rows
import ./roles
import ./state { Buyer, Explanation, FollowUp, State }
import ./account

// Everyone at the farm shares one book. The buyers come with their ids.
pub fn buyers(db: State, _user: User) -> List<(Text, Buyer)> { db.buyers.all().to_list() }

pub fn buyer(db: State, _user: User, id: Str) -> Buyer { find_buyer(db, id) }

pub fn buyer_for_owner(db: State, _staff: Staff, id: Str) -> Buyer { find_buyer(db, id) }

fn find_buyer(db: State, id: Str) -> Buyer {
  db.buyers.get(id) else fail calls.not_found("That buyer isn't in the book.")
}

// This is for orders and calls. The page asks it too, so it offers only what the server allows.
pub fn may_remove(user_id: Str, rank: Int, entered_by: Str) -> Bool {
  user_id == entered_by or roles.is_owner(rank)
}

pub fn check_may_remove(tx: Tx, entered_by: Str) {
  if not may_remove(tx.user_id, tx.role, entered_by) {
    fail calls.forbidden("Only whoever entered that, or the owner, can remove it.")
  }
}

pub fn may_mark_lost(user_id: Str, rank: Int, follow_up: FollowUp) -> Bool {
  user_id == follow_up.seller_id or roles.is_owner(rank)
}

pub fn check_may_mark_lost(db: State, tx: Tx, follow_up: FollowUp) {
  if not may_mark_lost(tx.user_id, tx.role, follow_up) {
    seller = account.name_of(db, follow_up.seller_id)
    fail calls.forbidden("{seller} has this follow-up, so only they or the owner can mark it lost.")
  }
}

// Returns none if this user may not read why the follow-up was lost, or if it wasn't.
pub fn explanation(db: State, user: User, buyer_id: Str, id: Str) -> Explanation? {
  claim if result is not none {
    user.role >= roles.Role.owner.rank() or db.explanations.row((buyer_id, id))?.owner == user.id
  }

  stored = try db.explanations.get((buyer_id, id))
  stored.read(private_rows.read_as(if roles.is_owner(user.role) { stored.owner } else { user.id }))
}

// Only an owner's request has a `Staff`.
pub fn explanation_for_owner(db: State, _staff: Staff, buyer_id: Str, id: Str) -> Explanation? {
  claim (result is not none) == db.explanations.has((buyer_id, id))

  stored = try db.explanations.get((buyer_id, id))
  stored.read(private_rows.read_as(stored.owner))
}
