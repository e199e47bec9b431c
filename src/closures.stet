// The days on which a buyer has said that they'll be closed.
import calls
import time { Date }
import server/backend { Tx, User }
import ../share/buyer_details { ShortText }
import ./access
import ./calendar
import ./state { Closure, State }

pub data ListedClosure { key id: Text, first: Date, last: Date, reason: Text }

export query list(user: User, db: State, buyer_id: Text) -> List<ListedClosure> {
  _ = access.buyer(db, user, buyer_id)
  latest_first(db.closures.all().under(buyer_id).map(row => (row.key().1, row.value())))
}

// Each closure comes with its id.
pub fn latest_first(saved: [(Text, Closure)]) -> List<ListedClosure> {
  var closures = saved.map(((id, closure)) => {
    Closure { first, last, reason } = closure
    ListedClosure { id, first, last, reason }
  })

  closures.sort_by(closure => -closure.first.day_number())
  closures
}

export mutation add(
  user: User,
  edit db: State,
  edit tx: Tx,
  buyer_id: Text,
  first: Date,
  last: Date,
  reason: ShortText,
) {
  claim identical(db, State { ..old db, closures: db.closures })
  claim succeeds
    == ((old db).buyers.has(buyer_id)
      and first.year >= 2000
      and first <= last
      and time.days_between(first, last) < 366)
  claim if succeeds {
    any key: (Text, Text) {
      key.0 == buyer_id
        and not (old db).closures.has(key)
        and db.closures.row(key) == Closure { first, last, reason }
    }
  }

  _ = access.buyer(db, user, buyer_id)
  check_dates(first, last)
  db.closures.insert((buyer_id, tx.new_id()), Closure { first, last, reason })
}

pub fn check_dates(first: Date, last: Date) {
  calendar.check_year(first, "first")
  if last < first {
    fail calls.invalid("The last day can't be before the first.", field: "last")
  }

  // A slip in the year would otherwise hide a buyer's silence for years.
  if time.days_between(first, last) >= 366 {
    fail calls.invalid("A closure can last a year at most. Check the dates.", field: "last")
  }
}

export mutation remove(user: User, edit db: State, buyer_id: Text, id: Text) {
  claim identical(db, State { ..old db, closures: db.closures })

  _ = access.buyer(db, user, buyer_id)
  db.closures.remove((buyer_id, id))
}
