// Where a buyer stands today. This feeds their saved orders and closures to share/rhythm.stet.
import time { Date }
import ../share/rhythm { Rhythm, Span }
import ../share/terms { Status }
import ./state { ClosedFollowUp, State }

// `days` leaves out the `closed_days`.
pub data Gap { key ended_on: Date, days: Int, closed_days: Int }

pub data Standing {
  status: Status,
  rhythm: Rhythm?,
  gaps: List<Gap>,  // the recent ones, oldest first
  last_order: Date?,
  closed_until: Date?,
}

pub fn standing_of(db: State, buyer_id: Str, today: Date) -> Standing {
  (orders, closures) = (recent_orders(db, buyer_id), closures_of(db, buyer_id))
  found = rhythm.rhythm_of(orders, closures, today.day_number())
  is_lost = current_loss(db, buyer_id) is not none
  Standing {
    status: if is_lost { :lost } else { status_at(rhythm.pace_of(found)) },
    rhythm: found,
    gaps: describe_gaps(orders, closures),
    last_order: orders.last().map(day => Date.from_day_number(day)),
    closed_until: closed_until(closures, today),
  }
}

pub fn last_order(db: State, buyer_id: Str) -> Date? {
  claim if result is some(last) { db.orders.has((buyer_id, last)) }
  claim every day: Date {
    if db.orders.has((buyer_id, day)) { result is some(last) and day <= last }
  }

  db.orders.all().under(buyer_id).reversed().limit(1).keys().first().map(key => key.1)
}

pub fn has_ordered_since(db: State, buyer_id: Str, day: Date) -> Bool {
  claim result == any later: Date { later > day and db.orders.has((buyer_id, later)) }

  last_order(db, buyer_id) is some(last) and last > day
}

pub fn latest_closed(db: State, buyer_id: Str) -> ClosedFollowUp? {
  db.closed_follow_ups.all().under(buyer_id).reversed().limit(1).values().first()
}

// A buyer is lost from when they're marked so until they order again.
pub fn current_loss(db: State, buyer_id: Str) -> ClosedFollowUp? {
  closed = try latest_closed(db, buyer_id)
  has_ordered = has_ordered_since(db, buyer_id, closed.follow_up.last_order)
  if closed.ending is :lost and not has_ordered { closed } else { none }
}

table status_at(pace: rhythm.Pace) -> Status {
  :learning => :learning
  :steady   => :steady
  :late     => :late
  :quiet    => :quiet
}

// Reads just the orders that bound the recent gaps, however long the buyer's history is.
fn recent_orders(db: State, buyer_id: Str) -> List<rhythm.Day> {
  newest = db.orders.all().under(buyer_id).reversed().limit(rhythm.recent_gap_count + 1).keys()
  newest.map(key => key.1.day_number()).reversed()
}

fn closures_of(db: State, buyer_id: Str) -> List<Span> {
  saved = db.closures.all().under(buyer_id).values()
  saved.map(closure => Span { first: closure.first.day_number(), last: closure.last.day_number() })
}

fn describe_gaps(orders: [rhythm.Day], closures: [Span]) -> List<Gap> {
  List.filled_by(max(0, orders.size - 1), i => {
    (earlier, later) = (orders[i], orders[i + 1])
    days = rhythm.gap(earlier, later, closures)
    Gap { ended_on: Date.from_day_number(later), days, closed_days: later - earlier - days }
  })
}

// Returns none if they're open today. One closure may run on into another.
fn closed_until(closures: [Span], today: Date) -> Date? {
  var first_open: Int = today.day_number()
  for closure in closures.sorted_by(it => it.first) {
    if closure.first <= first_open <= closure.last { first_open = closure.last + 1 }
  }

  if first_open > today.day_number() { Date.from_day_number(first_open - 1) } else { none }
}
