// The days of the week on which a buyer doesn't order.
import calls { Edit }
import server/backend { Now, User }
import ../share/week { DaysOff, Weekday, weekday_of }
import ./access
import ./calendar
import ./state { State, Week }

// `order_counts` has Monday's first, and covers the last twelve weeks, which end with today.
pub data BuyerWeek { days_off: DaysOff, farm_days_off: DaysOff, order_counts: List<Int> }

export query of_buyer(user: User, db: State, now: Now, buyer_id: Text) -> BuyerWeek {
  _ = access.buyer(db, user, buyer_id)
  since = calendar.farm_date(now).plus_days(1 - 12 * 7) else panic("today isn't in the year 0")
  recent = db.orders.all().under(buyer_id).from((buyer_id, since)).keys()
  weekdays = recent.map(key => weekday_of(key.1.day_number()))
  BuyerWeek {
    days_off: db.days_off_of(buyer_id),
    farm_days_off: db.farm_week.days_off,
    order_counts: Weekday.all.map(day => weekdays.count(it => it == day)),
  }
}

export mutation set(user: User, edit db: State, buyer_id: Text, change: Edit<DaysOff>) -> DaysOff {
  // It changes nothing else, such as a follow-up or another buyer's days off.
  claim identical(db, State { ..old db, weeks: db.weeks })
  claim if succeeds {
    db.days_off_of(buyer_id) == result and db.weeks.differs_only_at((old db).weeks, buyer_id)
  }

  _ = access.buyer(db, user, buyer_id)
  chosen = change.over(db.days_off_of(buyer_id))
  if not chosen.union(db.farm_week.days_off).leaves_two_days() {
    fail calls.invalid(
      "Leave them at least two days a week that are neither their day off nor the farm's."
    )
  }

  db.weeks.put(buyer_id, Week { days_off: chosen })
  chosen
}
