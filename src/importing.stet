// Bringing in the orders from before the farm had this book, so that it knows rhythms from the
// start.
import time { Date }
import server/backend { Staff, Tx }
import ../share/buyer_details { Details }
import ../share/naming { is_same_spelling, name_key, shows_something }
import ../share/order_sheet { buyers_in, SheetOrders }
import ./calendar
import ./orders
import ./state { Buyer, State }

// `held_back` counts the past orders of buyers who are being followed up.
pub data Imported { orders: Int = 0, already_there: Int = 0, held_back: Int = 0 }

// It's safe to import the same lines twice.
export mutation add_orders(_: Staff, edit db: State, edit tx: Tx, lines: SheetOrders) -> Imported {
  claim if succeeds {
    every id: Text {
      if (old db).buyers.has(id) { db.buyers.row(id) == (old db).buyers.row(id) }
    }
  }

  var imported = Imported {}
  listed = buyers_in(lines)

  // The newest go first, so that one which closes a follow-up lets the older ones in.
  for line in lines.sorted_by(it => -it.day.day_number()) {
    invariant every id: Text { is_untouched_or_closed(old db, db, id) }
    invariant every key: (Text, Text) { is_untouched_or_just_ended(old db, db, tx, key) }
    invariant every key: (Text, Date) {
      if (old db).orders.has(key) { db.orders.has(key) }
    }

    invariant every id: Text { is_untouched_or_new(old db, db, id) }

    calendar.check_has_come(line.day, tx.now)
    buyer_id = find_buyer(db, line.buyer)
      else add_buyer(edit db, edit tx, listed.get(name_key(line.buyer)) else panic("it's a line's"))
    if db.orders.has((buyer_id, line.day)) {
      imported.already_there += 1
    } else if db.open_follow_ups.get(buyer_id) is some(open) and line.day <= open.last_order {
      imported.held_back += 1
    } else {
      orders.save(edit db, tx, buyer_id, line.day, "")
      imported.orders += 1
    }
  }

  imported
}

// Several have the name only if an earlier release saved twins.
fn find_buyer(db: State, name: Str) -> Text? {
  named = db.buyers_named(name)
  spelled_so = named.first_where(((_, buyer)) => is_same_spelling(buyer.details.name, name))
  (spelled_so else named.first()).map(((id, _)) => id)
}

fn add_buyer(edit db: State, edit tx: Tx, details: Details) -> Text {
  id = tx.new_id()
  db.buyers.insert(id, Buyer { details })
  id
}

// What an import has done so far to one buyer. The proofs of the rules need this.
spec fn is_untouched_or_new(before: State, now: State, id: Text) -> Bool {
  if before.buyers.has(id) { return now.buyers.row(id) == before.buyers.row(id) }
  name = now.buyers.row(id)?.details.name else return true
  shows_something(name) and every other: Text {
    if other != id and now.buyers.row(other) is some(buyer) {
      name_key(buyer.details.name) != name_key(name)
    }
  }
}

// The same for their follow-up.
spec fn is_untouched_or_closed(before: State, now: State, buyer_id: Text) -> Bool {
  if now.open_follow_ups.row(buyer_id) is some(open) {
    before.open_follow_ups.row(buyer_id) == open and every day: Date {
      now.orders.row((buyer_id, day)) == before.orders.row((buyer_id, day))
    }
  } else if before.open_follow_ups.row(buyer_id) is some(was_open) {
    now.closed_follow_ups.row((buyer_id, was_open.id)) is some(closed)
      and closed.ending is :ordered
      and closed.order is some(day)
      and day > was_open.last_order
      and now.orders.has((buyer_id, day))
  } else {
    true
  }
}

// The same for one follow-up that has ended.
spec fn is_untouched_or_just_ended(before: State, now: State, tx: Tx, key: (Text, Text)) -> Bool {
  now.closed_follow_ups.row(key) == before.closed_follow_ups.row(key)
    or (before.open_follow_ups.row(key.0) is some(follow_up)
      and follow_up.id == key.1
      and not now.open_follow_ups.has(key.0)
      and not before.closed_follow_ups.has(key)
      and now.closed_follow_ups.row(key) is some(closed)
      and closed.follow_up == follow_up
      and closed.closed_on == calendar.farm_date(tx.now))
}
