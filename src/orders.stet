// Entering and removing orders.
import calls
import time { Date }
import server/backend { Tx, User }
import ../share/buyer_details { Note }
import ./access
import ./account
import ./calendar
import ./state { Order, State }
import ./follow_ups
import ./order_days { has_ordered_since }
import ./standing { latest_closed_id }

export mutation record(
  user: User,
  edit db: State,
  edit tx: Tx,
  buyer_id: Text,
  day: Date,
  note: Note,
) {
  // Anyone's order is taken, unless its day is wrong or is already in the book.
  spec open = (old db).open_follow_ups.row(buyer_id)
  claim succeeds
    == ((old db).buyers.has(buyer_id)
      and day.year >= 2000
      and day <= calendar.farm_date(old tx.now)
      and not (old db).orders.has((buyer_id, day))
      and (open is not some(follow_up) or day > follow_up.last_order))
  claim if succeeds {
    db.orders.row((buyer_id, day)) == Order { note, entered_by: tx.user_id }
      and db.orders.differs_only_at((old db).orders, (buyer_id, day))
  }

  _ = access.buyer(db, user, buyer_id)
  calendar.check_has_come(day, tx.now)
  if db.orders.get((buyer_id, day)) is some(order) {
    who = account.name_of(db, order.entered_by)
    fail calls.invalid("{who} has already entered their order for that day.", field: "day")
  }

  save(edit db, tx, buyer_id, day, note)
}

// Every order is saved by this, whoever entered it, and closes the buyer's open follow-up.
pub fn save(edit db: State, tx: Tx, buyer_id: Str, day: Date, note: Note) {
  if db.open_follow_ups.get(buyer_id) is some(follow_up) {
    // An older order doesn't show that the buyer is back, and is often a mistyped date.
    if day <= follow_up.last_order {
      last = calendar.in_words(follow_up.last_order)
      fail calls.invalid(
        "That's before their last order, on {last}. Older orders can be added once their follow-up has closed.",
        field: "day",
      )
    }

    follow_ups.close(edit db, tx, buyer_id, follow_up, :ordered, day)
  }

  db.orders.insert((buyer_id, day), Order { note, entered_by: tx.user_id })
}

export mutation remove(user: User, edit db: State, edit tx: Tx, buyer_id: Text, day: Date) {
  claim if succeeds {
    not db.orders.has((buyer_id, day))
      and db.orders.differs_only_at((old db).orders, (buyer_id, day))
  }

  // If that was the only order since their latest follow-up, it goes back to its seller.
  claim if succeeds
      and (old db).orders.has((buyer_id, day))
      and latest_closed_id(old db, buyer_id) is some(id)
      and (old db).closed_follow_ups.row((buyer_id, id)) is some(closed)
      and closed.ending is :ordered
      and not has_ordered_since(db, buyer_id, closed.follow_up.last_order)
      and db.orders.count_under(buyer_id) >= 3 {
    db.open_follow_ups.row(buyer_id)?.seller_id == closed.follow_up.seller_id
  }

  _ = access.buyer(db, user, buyer_id)
  order = db.orders.get((buyer_id, day)) else return
  access.check_may_remove(tx, order.entered_by)
  if db.open_follow_ups.has(buyer_id) {
    fail calls.invalid("Their orders can't be removed while they're being followed up.")
  }

  db.orders.remove((buyer_id, day))

  // A buyer mustn't be forgotten because an order was entered for them by mistake.
  _ = follow_ups.reopen_latest(edit db, buyer_id, :ordered)
}
