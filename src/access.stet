// Who may see and do what. Queries and mutations get their rows from these functions, and don't
// test the user themselves. Only the owner's invitation makes an account, so every `User` works at
// the farm.
import calls
import server/backend { User }
import ./state { Buyer, State }

// Everyone at the farm shares one book. The buyers come with their ids.
pub fn buyers(db: State, _user: User) -> List<(Text, Buyer)> { db.buyers.all().to_list() }

pub fn buyer(db: State, _user: User, id: Str) -> Buyer {
  db.buyers.get(id) else fail calls.not_found("That buyer isn't in the book.")
}
