// The days of the week on which a buyer doesn't order.
import calls { Edit }
import server/backend { User }
import ../share/week { DaysOff }
import ./access
import ./state { State, Week }

export mutation set(user: User, edit db: State, buyer_id: Text, change: Edit<DaysOff>) -> DaysOff {
  _ = access.buyer(db, user, buyer_id)
  chosen = change.over(db.days_off_of(buyer_id))
  if not chosen.leaves_two_days() { fail calls.invalid("Leave them at least two days a week.") }

  db.weeks.put(buyer_id, Week { days_off: chosen })
  chosen
}
