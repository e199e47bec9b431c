// The days on which each buyer ordered.
import calls
import time { Date }
import server/backend { Tx, User }
import ../share/buyer_details { Note }
import ./access
import ./account
import ./calendar
import ./state { Order, State }

export mutation record(
  user: User,
  edit db: State,
  edit tx: Tx,
  buyer_id: Text,
  day: Date,
  note: Note,
) {
  _ = access.buyer(db, user, buyer_id)
  calendar.check_has_come(day, tx.now)
  if db.orders.get((buyer_id, day)) is some(order) {
    who = account.name_of(db, order.entered_by)
    fail calls.invalid("{who} has already entered their order for that day.", field: "day")
  }

  db.orders.insert((buyer_id, day), Order { note, entered_by: tx.user_id })
}

export mutation remove(user: User, edit db: State, edit tx: Tx, buyer_id: Text, day: Date) {
  _ = access.buyer(db, user, buyer_id)
  order = db.orders.get((buyer_id, day)) else return
  access.check_may_remove(tx, order.entered_by)
  db.orders.remove((buyer_id, day))
}
