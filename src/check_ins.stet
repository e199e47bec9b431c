// The check-in calls that sellers make to buyers.
import time { Date }
import server/backend { Tx, User }
import ../share/buyer_details { Note }
import ../share/terms { CallResult }
import ./access
import ./calendar
import ./state { CheckIn, State }

export mutation record(
  user: User,
  edit db: State,
  edit tx: Tx,
  buyer_id: Text,
  day: Date,
  outcome: CallResult,
  note: Note,
) {
  claim succeeds
    == ((old db).buyers.has(buyer_id)
      and day.year >= 2000
      and day <= calendar.farm_date(old tx.now))
  claim if succeeds {
    any key: (Text, Date, Text) {
      key.0 == buyer_id
        and key.1 == day
        and not (old db).check_ins.has(key)
        and db.check_ins.row(key) == CheckIn { outcome, note, entered_by: tx.user_id }
    }
  }

  _ = access.buyer(db, user, buyer_id)
  calendar.check_has_come(day, tx.now)
  db.check_ins.insert((buyer_id, day, tx.new_id()), CheckIn {
    outcome,
    note,
    entered_by: tx.user_id,
  })
}

export mutation remove(
  user: User,
  edit db: State,
  edit tx: Tx,
  buyer_id: Text,
  day: Date,
  id: Text,
) {
  _ = access.buyer(db, user, buyer_id)
  check_in = db.check_ins.get((buyer_id, day, id)) else return
  access.check_may_remove(tx, check_in.entered_by)
  db.check_ins.remove((buyer_id, day, id))
}
