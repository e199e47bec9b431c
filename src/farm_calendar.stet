// The farm's own time off, which is left out for every buyer.
import calls { Edit }
import time { Date }
import server/backend { Now, Staff, Tx, User }
import ../share/buyer_details { ShortText }
import ../share/week { DaysOff }
import ./access
import ./calendar
import ./closures { check_dates, latest_first, ListedClosure }
import ./name_order
import ./standing { closed_until, farm_closures_of }
import ./state { Closure, State }

const max_named = 5

export query weekly(_user: User, db: State) -> DaysOff { db.farm_week.days_off }

export mutation set_weekly(staff: Staff, edit db: State, change: Edit<DaysOff>) -> DaysOff {
  claim identical(db, State { ..old db, farm_week: db.farm_week })
  claim if succeeds { db.farm_week.days_off == result }

  chosen = change.over(db.farm_week.days_off)
  if not chosen.leaves_two_days() {
    fail calls.invalid("The farm has to keep at least two days a week.")
  }

  in_the_way = db.weeks.all()
    .to_list()
    .filter(((_, week)) => not week.days_off.union(chosen).leaves_two_days())
  if not in_the_way.is_empty() {
    names = in_the_way.map(((id, _)) => access.buyer_for_owner(db, staff, id).details.name)
    fail calls.invalid(
      "That would leave {list_in_words(names)} with fewer than two days a week. Change their days off first."
    )
  }

  db.farm_week.days_off = chosen
  chosen
}

// As in "Bar, Hotel and Kurka", or five names and "2 more".
fn list_in_words(names: [Text]) -> Text {
  var parts = names.sorted_by(name => name_order.rank_of(name))
  if names.size > max_named {
    parts.truncate(max_named)
    parts.push("{names.size - max_named} more")
  }

  last = parts.pop() else panic("someone is in the way")
  if parts.is_empty() { last } else { "{parts.join(", ")} and {last}" }
}

export query list_closures(_user: User, db: State) -> List<ListedClosure> {
  latest_first(db.farm_closures.all().to_list())
}

export mutation add_closure(
  _: Staff,
  edit db: State,
  edit tx: Tx,
  first: Date,
  last: Date,
  reason: ShortText,
) {
  claim identical(db, State { ..old db, farm_closures: db.farm_closures })
  claim succeeds == (first.year >= 2000 and first <= last and time.days_between(first, last) < 366)
  claim if succeeds {
    any id: Text {
      not (old db).farm_closures.has(id)
        and db.farm_closures.row(id) == Closure { first, last, reason }
        and db.farm_closures.differs_only_at((old db).farm_closures, id)
    }
  }

  check_dates(first, last)
  db.farm_closures.insert(tx.new_id(), Closure { first, last, reason })
}

export mutation remove_closure(_: Staff, edit db: State, id: Text) {
  claim identical(db, State { ..old db, farm_closures: db.farm_closures })
  claim not db.farm_closures.has(id)
    and db.farm_closures.differs_only_at((old db).farm_closures, id)

  db.farm_closures.remove(id)
}

// One closure may run on into another, so there can be several reasons.
pub data Closed { until: Date, reasons: List<Text> }

// Gives none unless today is in one of the farm's closures.
export query closed_now(_user: User, db: State, now: Now) -> Closed? {
  today = calendar.farm_date(now)
  until = try closed_until(farm_closures_of(db), today)
  ahead = db.farm_closures.all().values().filter(it => today <= it.last and it.first <= until)
  var reasons = List<Text>()
  for closure in ahead.sorted_by(it => it.first.day_number()) {
    if not closure.reason.is_blank() and not reasons.has(closure.reason) {
      reasons.push(closure.reason)
    }
  }

  Closed { until, reasons }
}
