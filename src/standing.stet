// Where a buyer stands today. This feeds their saved orders and time off to share/rhythm.stet.
import time { Date }
import ../share/rhythm { Rhythm, Span, TimeOff }
import ../share/terms { Status }
import ../share/week { weekday_of }
import ./order_days { last_order }
import ./state { ClosedFollowUp, Closure, State }

// `days` and `left_out` add up to the days since the order before.
pub data Gap { key ended_on: Date, days: Int, left_out: Int }

pub data Standing {
  status: Status,
  rhythm: Rhythm?,
  gaps: List<Gap>,           // the recent ones, oldest first
  left_out_of_silence: Int,  // 0 if they have no rhythm
  last_order: Date?,
  closed_until: Date?,
}

pub fn standing_of(db: State, buyer_id: Str, today: Date) -> Standing {
  claim result.rhythm
    == rhythm.rhythm_of(recent_orders(db, buyer_id), time_off_of(db, buyer_id), today.day_number())
  claim (result.rhythm is none) == (db.orders.count_under(buyer_id) < 3)
  claim if result.rhythm is some(found) and last_order(db, buyer_id) is some(last) {
    since = range_list(last.day_number() + 1, today.day_number() + 1)
    found.silence == since.count(day => not is_left_out(db, buyer_id, day))
  }

  claim (result.status is :lost) == is_lost(db, buyer_id)
  claim if result.status is not :lost {
    pace = rhythm.pace_of(result.rhythm)
    (result.status is :quiet) == (pace is :quiet)
      and (result.status is :late) == (pace is :late)
      and (result.status is :steady) == (pace is :steady)
  }

  (orders, time_off) = (recent_orders(db, buyer_id), time_off_of(db, buyer_id))
  found = rhythm.rhythm_of(orders, time_off, today.day_number())
  Standing {
    status: if current_loss(db, buyer_id) is not none {
      :lost
    } else {
      status_at(rhythm.pace_of(found))
    },
    rhythm: found,
    gaps: describe_gaps(orders, time_off),
    left_out_of_silence: match (found, orders.last()) {
      (some(known), some(last)) => today.day_number() - last - known.silence
      else => 0
    },
    last_order: orders.last().map(day => Date.from_day_number(day)),
    closed_until: closed_until(closures_of(db, buyer_id), today),
  }
}

// The later claims say what must never happen to a seller who relies on the flags.
pub fn is_flagged(db: State, buyer_id: Str, today: Date) -> Bool {
  claim result == (standing_of(db, buyer_id, today).status is :quiet | :late)
  claim if db.orders.count_under(buyer_id) < 3 or is_lost(db, buyer_id) { not result }

  // Nobody is chased who ordered today or yesterday, or if they or the farm have been closed ever
  // since an order.
  claim every day: Date {
    if db.orders.has((buyer_id, day)) and time.days_between(day, today) <= 1 { not result }
  }

  claim every day: Date {
    every id: Text {
      if db.orders.has((buyer_id, day))
          and db.farm_closures.row(id) is some(closure)
          and time.days_between(day, closure.first) <= 1
          and time.days_between(today, closure.last) >= 0 {
        not result
      }
    }
  }

  claim every day: Date {
    every id: Text {
      if db.orders.has((buyer_id, day))
          and db.closures.row((buyer_id, id)) is some(closure)
          and time.days_between(day, closure.first) <= 1
          and time.days_between(today, closure.last) >= 0 {
        not result
      }
    }
  }

  status = standing_of(db, buyer_id, today).status
  proof rhythm.flags_are_fair(
    recent_orders(db, buyer_id),
    time_off_of(db, buyer_id),
    today.day_number(),
  )
  status is :quiet | :late
}

// Whether the buyer has ordered again. An order that's entered late doesn't undo a loss that was
// marked after its day.
pub fn is_back(db: State, buyer_id: Str, closed: ClosedFollowUp) -> Bool {
  last = last_order(db, buyer_id) else return false
  match closed.ending {
    :ordered => last > closed.follow_up.last_order
    :lost => last >= closed.closed_on
  }
}

// Returns the id of the buyer's latest follow-up that has ended. Later ones have greater ids.
pub fn latest_closed_id(db: State, buyer_id: Str) -> Text? {
  claim if result is some(latest) { db.closed_follow_ups.has((buyer_id, latest)) }
  claim every id: Text {
    if db.closed_follow_ups.has((buyer_id, id)) { result is some(latest) and id <= latest }
  }

  db.closed_follow_ups.all().under(buyer_id).reversed().limit(1).keys().first().map(key => key.1)
}

// A buyer is lost from when their latest follow-up is marked so until they order again, which is on
// that day or later.
pub spec fn is_lost(db: State, buyer_id: Str) -> Bool {
  id = latest_closed_id(db, buyer_id) else return false
  closed = db.closed_follow_ups.row((buyer_id, id)) else return false
  closed.ending is :lost
    and not db.open_follow_ups.has(buyer_id)
    and not any day: Date { day >= closed.closed_on and db.orders.has((buyer_id, day)) }
}

pub fn current_loss(db: State, buyer_id: Str) -> ClosedFollowUp? {
  claim (result is not none) == is_lost(db, buyer_id)

  // Removing orders can reopen a follow-up, and leave none since an earlier loss.
  if db.open_follow_ups.has(buyer_id) { return none }
  closed = try db.closed_follow_ups.get((buyer_id, try latest_closed_id(db, buyer_id)))
  if closed.ending is :lost and not is_back(db, buyer_id, closed) { closed } else { none }
}

table status_at(pace: rhythm.Pace) -> Status {
  :learning => :learning
  :steady   => :steady
  :late     => :late
  :quiet    => :quiet
}

// Reads just the orders that bound the recent gaps, however long the buyer's history is.
fn newest_orders(db: State, buyer_id: Str) -> List<Date> {
  claim result.size == min(db.orders.count_under(buyer_id), 9)
  claim every day in result { db.orders.has((buyer_id, day)) }
  claim every i in 1..result.size { result[i - 1] > result[i] }
  claim every day: Date {
    if db.orders.has((buyer_id, day)) { result.has(day) or (result.size == 9 and day < result[8]) }
  }

  newest = db.orders.all().under(buyer_id).reversed().limit(rhythm.recent_gap_count + 1).keys()
  prove every i in 0..newest.size { newest[i].0 == buyer_id }
  newest.map(key => key.1)
}

fn recent_orders(db: State, buyer_id: Str) -> List<rhythm.Day> {
  spec newest = newest_orders(db, buyer_id)
  claim result.size == newest.size
  claim every i in 0..result.size { result[i] == newest[newest.size - 1 - i].day_number() }
  claim every day: Date {
    if db.orders.has((buyer_id, day)) { result.last() is some(last) and day.day_number() <= last }
  }

  days = newest_orders(db, buyer_id)
  prove every i in 0..days.size { days[i] <= days[0] }
  days.map(day => day.day_number()).reversed()
}

spec fn is_left_out(db: State, buyer_id: Str, day: Int) -> Bool {
  (db.weeks.row(buyer_id) is some(week) and week.days_off.has(weekday_of(day)))
    or db.farm_week.days_off.has(weekday_of(day))
    or (any id: Text {
      db.closures.row((buyer_id, id)) is some(closure) and covers(closure, day)
    })
    or (any id: Text {
      db.farm_closures.row(id) is some(closure) and covers(closure, day)
    })
}

spec fn covers(closure: Closure, day: Int) -> Bool {
  closure.first.day_number() <= day <= closure.last.day_number()
}

fn time_off_of(db: State, buyer_id: Str) -> TimeOff {
  claim every day: Int {
    rhythm.is_open(day, result) == not is_left_out(db, buyer_id, day)
  }

  TimeOff {
    weekly: db.days_off_of(buyer_id).union(db.farm_week.days_off),
    closures: closures_of(db, buyer_id) + farm_closures_of(db),
  }
}

fn closures_of(db: State, buyer_id: Str) -> List<Span> {
  claim every id: Text {
    if db.closures.row((buyer_id, id)) is some(closure) { result.has(span_of(closure)) }
  }

  claim every span in result {
    any key: (Text, Text) {
      key.0 == buyer_id and db.closures.row(key) is some(closure) and span == span_of(closure)
    }
  }

  saved = db.closures.all().under(buyer_id).to_list()
  prove every (key, closure) in saved { key.0 == buyer_id and db.closures.row(key) == closure }
  saved.map(((_, it)) => Span { first: it.first.day_number(), last: it.last.day_number() })
}

pub fn farm_closures_of(db: State) -> List<Span> {
  claim every id: Text {
    if db.farm_closures.row(id) is some(closure) { result.has(span_of(closure)) }
  }

  claim every span in result {
    any id: Text {
      db.farm_closures.row(id) is some(closure) and span == span_of(closure)
    }
  }

  db.farm_closures.all()
    .values()
    .map(it => Span { first: it.first.day_number(), last: it.last.day_number() })
}

spec fn span_of(closure: Closure) -> Span {
  Span { first: closure.first.day_number(), last: closure.last.day_number() }
}

fn describe_gaps(orders: [rhythm.Day], time_off: TimeOff) -> List<Gap> {
  List.filled_by(max(0, orders.size - 1), i => {
    (earlier, later) = (orders[i], orders[i + 1])
    days = rhythm.gap(earlier, later, time_off)
    Gap { ended_on: Date.from_day_number(later), days, left_out: later - earlier - days }
  })
}

// Returns none if they're open today. One closure may run on into another.
pub fn closed_until(closures: [Span], today: Date) -> Date? {
  var first_open: Int = today.day_number()
  for closure in closures.sorted_by(it => it.first) {
    if closure.first <= first_open <= closure.last { first_open = closure.last + 1 }
  }

  if first_open > today.day_number() { Date.from_day_number(first_open - 1) } else { none }
}
