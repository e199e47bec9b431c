// The list of buyers, and their details.
import calls { Edit }
import fields
import time { Date }
import server/backend { Now, Tx, User }
import ../share/buyer_details { Details, Kind }
import ../share/naming { enter_a_name, is_same_spelling, shows_something }
import ./access
import ./state { Buyer, State }
import ../share/terms { Status }
import ./calendar
import ./standing { Standing, standing_of }
import ./profiles { Profile, profile_of }

pub data ListedBuyer {
  key id: Text,
  name: Text,
  kind: Kind,
  town: Text,
  contact: Text,
  status: Status,
  usual_half_days: Int?,
  last_order: Date?,
  closed_until: Date?,
}

pub ListedBuyer is fields.Fields

pub data Named { id: Text, name: Text }

export query names(user: User, db: State) -> List<Named> {
  access.buyers(db, user).map(((id, buyer)) => Named { id, name: buyer.details.name })
}

export query list(user: User, db: State, now: Now) -> List<ListedBuyer> {
  today = calendar.farm_date(now)
  access.buyers(db, user).map(((id, buyer)) => {
    Details { name, kind, town, contact, .. } = buyer.details
    Standing { status, rhythm, last_order, closed_until, .. } = standing_of(db, id, today)
    usual_half_days: Int? = rhythm?.usual_gap
    ListedBuyer { id, name, kind, town, contact, status, usual_half_days, last_order, closed_until }
  })
}

export query profile(user: User, db: State, now: Now, id: Text) -> Profile {
  profile_of(db, user, id, access.buyer(db, user, id), calendar.farm_date(now))
}

// Returns the new buyer's id.
export mutation add(_user: User, edit db: State, edit tx: Tx, details: Details) -> Text {
  id = tx.new_id()
  check_new_name(db, id, details.name)
  db.buyers.insert(id, Buyer { details })
  id
}

export mutation update(user: User, edit db: State, id: Text, change: Edit<Details>) -> Details {
  saved = access.buyer(db, user, id).details
  details = change.over(saved)

  // An earlier release may have saved a twin or a blank name, which the buyer can keep.
  if not is_same_spelling(saved.name, details.name) { check_new_name(db, id, details.name) }
  db.buyers.put(id, Buyer { details })
  details
}

// A buyer who was entered twice would have their orders split, and both halves would look quiet.
fn check_new_name(db: State, id: Str, name: Str) {
  if not shows_something(name) { fail calls.invalid(enter_a_name, field: "name") }

  if db.buyers_named(name).first_where(((other_id, _)) => other_id != id) is some((_, other)) {
    fail calls.invalid("{other.details.name} is already in the book.", field: "name")
  }
}
