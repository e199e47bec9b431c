// Proves that the reason for a loss makes no difference to what other sellers are sent. Nothing
// calls this code. main.stet claims that no other seller's query can read a reason.
import server/backend { User }
import server/private_rows { Private }
import ./history { History }
import ./losses { Loss }
import ./roles { Role }
import ./search { Answer }
import ./state { Explanation, State }

pub type Query =
  | current_loss(buyer_id: Text)
  | history(buyer_id: Text, count: Size)
  | search(typed: Text)

type Reply = loss(Loss?) | history(History) | search(Answer)
type Outcome<E> = replied(Reply) | refused(E)

fn reply_to(db: State, user: User, asked: Query) -> Reply {
  match asked {
    :current_loss(buyer_id) => :loss(losses.current(user, db, buyer_id))
    :history(buyer_id, count) => :history(history.newest(user, db, buyer_id, count))
    :search(typed) => :search(search.notes(user, db, typed))
  }
}

fn outcome<E>(ask: fn() -> Reply fails E) -> Outcome<E> {
  :replied(ask() catch refusal { return :refused(refusal) })
}

// `fails nothing` makes sure that refusals are compared too.
pub fn hidden_reason_changes_no_reply(
  edit db: State,
  user: User,
  asked: Query,
  key: (Text, Text),
  other: Explanation,
) -> ProofOnly<Bool> fails nothing {
  claim result

  // This doesn't ask access.stet, or a mistake there would change the rule along with the code.
  writer = db.explanations.get(key)?.owner else return proof_only(true)
  if user.id == writer or user.role >= Role.owner.rank() { return proof_only(true) }

  before = outcome(() => reply_to(db, user, asked))
  db.explanations.put(key, Private(writer, other))
  after = outcome(() => reply_to(db, user, asked))

  // The proof is quicker if it takes the search apart from the others.
  prove if asked is not :search(_) { identical(before, after) }
  proof_only(identical(before, after))
}
