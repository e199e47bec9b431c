// The check-in calls that sellers make to buyers.
import time { Date }
import server/backend { Tx, User }
import ../share/buyer_details { Note }
import ../share/terms { CallResult }
import ./access
import ./calendar
import ./state { CheckIn, State }

export mutation record(
  user: User,
  edit db: State,
  edit tx: Tx,
  buyer_id: Text,
  day: Date,
  outcome: CallResult,
  note: Note,
) {
  _ = access.buyer(db, user, buyer_id)
  calendar.check_has_come(day, tx.now)
  db.check_ins.insert((buyer_id, day, tx.new_id()), CheckIn {
    outcome,
    note,
    entered_by: tx.user_id,
  })
}

export mutation remove(
  user: User,
  edit db: State,
  edit tx: Tx,
  buyer_id: Text,
  day: Date,
  id: Text,
) {
  _ = access.buyer(db, user, buyer_id)
  check_in = db.check_ins.get((buyer_id, day, id)) else return
  access.check_may_remove(tx, check_in.entered_by)
  db.check_ins.remove((buyer_id, day, id))
}
