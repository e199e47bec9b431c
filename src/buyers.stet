// The list of buyers, and their details.
import calls { Edit }
import fields
import server/backend { Tx, User }
import ../share/buyer_details { name_key, Details, Kind }
import ./access
import ./state { Buyer, State }

pub data ListedBuyer { key id: Text, name: Text, kind: Kind, town: Text, contact: Text }

pub ListedBuyer is fields.Fields

export query list(user: User, db: State) -> List<ListedBuyer> {
  access.buyers(db, user).map(((id, buyer)) => {
    Details { name, kind, town, contact, .. } = buyer.details
    ListedBuyer { id, name, kind, town, contact }
  })
}

export query details(user: User, db: State, id: Text) -> Details {
  access.buyer(db, user, id).details
}

// Returns the new buyer's id.
export mutation add(_user: User, edit db: State, edit tx: Tx, details: Details) -> Text {
  id = tx.new_id()
  check_name_is_free(db, id, details.name)
  db.buyers.insert(id, Buyer { details })
  id
}

export mutation update(user: User, edit db: State, id: Text, change: Edit<Details>) -> Details {
  details = change.over(access.buyer(db, user, id).details)
  check_name_is_free(db, id, details.name)
  db.buyers.put(id, Buyer { details })
  details
}

// A buyer who was entered twice would have their orders split, and both halves would look quiet.
fn check_name_is_free(db: State, id: Str, name: Str) {
  (other_id, other) = db.buyers.find(it => it.name, name_key(name)) else return
  if other_id != id {
    fail calls.invalid("{other.details.name} is already in the book.", field: "name")
  }
}
