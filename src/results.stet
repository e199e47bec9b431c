// How the follow-ups turned out, for the owner.
import fields
import time { Date }
import server/backend { Now, Staff }
import ../share/terms { LossReason, Outcome, Period }
import ./access
import ./account
import ./calendar
import ./standing
import ./state { ClosedFollowUp, Ending, FollowUp, State }

// `day` is that of the order, or else of the loss. `calls` counts those that got through.
pub data Finished {
  key id: Text,
  buyer_id: Text,
  buyer: Text,
  seller_id: Text,
  seller: Text,
  outcome: Outcome,
  day: Date,
  calls: Int,
  reason: LossReason?,
  note: Text,
}

pub Finished is fields.Fields

// A period ends with today.
export query within(staff: Staff, db: State, now: Now, period: Period) -> List<Finished> {
  spec date = calendar.farm_date(now)
  claim if succeeds {
    every it in result { is_true_to_the_book(db, it) and is_in(period, it.day, date) }
  }

  // Each follow-up that ended in the period shows once.
  claim if succeeds { result.all_distinct(it => (it.buyer_id, it.id)) }
  claim if succeeds {
    every key: (Text, Text) {
      if is_due(db, key, period, date) { result.any(it => (it.buyer_id, it.id) == key) }
    }
  }

  // A follow-up keeps its result for as long as an order that belongs to it is in the book.
  claim if succeeds and period is :all_time {
    every key: (Text, Text) {
      if has_its_order(db, key) { result.any(it => (it.buyer_id, it.id) == key) }
    }
  }

  // No order is credited with closing two follow-ups.
  claim if succeeds {
    every it in result {
      every other in result { it.id == other.id or not share_an_order(it, other) }
    }
  }

  today = calendar.farm_date(now)
  var found = List<Finished>()
  for row in db.closed_follow_ups.all() {
    invariant every it in found { is_true_to_the_book(db, it) and is_in(period, it.day, today) }
    invariant every it in found { _rest.rows_left().get((it.buyer_id, it.id)) is none }
    invariant found.all_distinct(it => (it.buyer_id, it.id))
    invariant every key: (Text, Text) {
      if period is :all_time and has_its_order(db, key) and _rest.rows_left().get(key) is none {
        found.any(it => (it.buyer_id, it.id) == key)
      }
    }

    invariant every key: (Text, Text) {
      if is_due(db, key, period, today) and _rest.rows_left().get(key) is none {
        found.any(it => (it.buyer_id, it.id) == key)
      }
    }

    (buyer_id, id) = row.key()
    finished = describe(db, staff, buyer_id, id, row.value()) else continue
    if period.days is some(days) and time.days_between(finished.day, today) >= days { continue }
    found.push(finished)
  }

  found
}

// The outcome is worked out from the orders and calls as they are now, so it follows any that are
// entered late or corrected.
fn describe(db: State, staff: Staff, buyer_id: Str, id: Str, closed: ClosedFollowUp) -> Finished? {
  proved require db.closed_follow_ups.row((buyer_id, id)) == closed
  claim if succeeds {
    if result is some(it) {
      it.buyer_id == buyer_id and it.id == id and is_true_to_the_book(db, it)
    } else {
      closed.ending is :ordered
        and not (has_ordered_again(db, buyer_id, closed) and is_latest(db, buyer_id, id))
        and not has_its_order(db, (buyer_id, id))
    }
  }

  follow_up = closed.follow_up
  order = next_order(db, buyer_id, id, closed)
  day = order else closed.closed_on
  calls = calls_between(db, buyer_id, last_order_before(db, buyer_id, day), day)
  why = access.explanation_for_owner(db, staff, buyer_id, id)
  Finished {
    id,
    buyer_id,
    buyer: access.buyer_for_owner(db, staff, buyer_id).details.name,
    seller_id: follow_up.seller_id,
    seller: account.name_of(db, follow_up.seller_id),
    outcome: try outcome_of(closed.ending, has_ordered: order is not none, was_called: calls > 0),
    day,
    calls,
    reason: why?.reason,
    note: why?.note else "",
  }
}

table outcome_of(ending: Ending, has_ordered: Bool, was_called: Bool) -> Outcome? {
  :ordered | true  | true  => :after_call
  :ordered | true  | false => :without_call
  :ordered | false | _     => none  // The order that closed it has been removed.
  :lost    | true  | _     => :came_back
  :lost    | false | _     => :lost
}

// The order that the result is about. That's the first one while the follow-up was open, or else
// the nearest, so that copying in older orders doesn't take a result from its seller.
fn next_order(db: State, buyer_id: Str, id: Str, closed: ClosedFollowUp) -> Date? {
  claim if closed.ending is :ordered and result is some(day) { is_own_order(db, buyer_id, id, day) }

  if not standing.is_back(db, buyer_id, closed) { return none }
  if closed.ending is :lost {
    return first_order_from(db, buyer_id, closed.closed_on) else panic("they're back")
  }

  FollowUp { opened_on, last_order, .. } = closed.follow_up
  first = first_order_after(db, buyer_id, last_order) else panic("they're back")
  if not is_own_order(db, buyer_id, id, first) { return none }
  by_then = orders_between(db, buyer_id, last_order, closed.closed_on)
    .filter(day => is_own_order(db, buyer_id, id, day))
  by_then.first_where(day => day >= opened_on) else by_then.last() else first
}

// An order belongs to the latest follow-up that was waiting for it.
fn is_own_order(db: State, buyer_id: Str, id: Str, day: Date) -> Bool {
  claim result == belongs_to(db, (buyer_id, id), day)

  if db.open_follow_ups.get(buyer_id) is some(open) and open.last_order < day { return false }
  ended = db.closed_follow_ups.all().under(buyer_id).to_list()
  prove every (key, closed) in ended {
    key.0 == buyer_id and db.closed_follow_ups.row(key) == closed
  }

  prove every i in 0..ended.size {
    every j in 0..i { ended[j].0.1 < ended[i].0.1 }
  }

  prove every key: (Text, Text) {
    if key.0 == buyer_id and db.closed_follow_ups.row(key) is some(closed) {
      ended.has((key, closed))
    }
  }

  ended.last_where(((_, closed)) => closed.follow_up.last_order < day) is some((key, _))
    and key.1 == id
}

fn first_order_after(db: State, buyer_id: Str, day: Date) -> Date? {
  claim if result is some(first) { db.orders.has((buyer_id, first)) and first > day }
  claim every other: Date {
    if other > day and db.orders.has((buyer_id, other)) { result is some(first) and first <= other }
  }

  // The prover knows that these two walks meet, but not where a date cuts them. Testing the order
  // on each side tells it, and is much quicker than reading all of the buyer's.
  previous = db.orders.all().under(buyer_id).through((buyer_id, day)).reversed().limit(1).keys()
  next = db.orders.all().under(buyer_id).after((buyer_id, day)).limit(1).keys()
  if previous.any(key => key.1 > day) or next.any(key => key.1 <= day) {
    panic("the walks meet at that day")
  }

  next.first().map(key => key.1)
}

// The prover doesn't know where a date cuts a walk, so these three are only tested.
fn first_order_from(db: State, buyer_id: Str, day: Date) -> Date? {
  later = db.orders.all().under(buyer_id).from((buyer_id, day))
  later.limit(1).keys().first().map(key => key.1)
}

fn last_order_before(db: State, buyer_id: Str, day: Date) -> Date? {
  earlier = db.orders.all().under(buyer_id).before((buyer_id, day))
  earlier.reversed().limit(1).keys().first().map(key => key.1)
}

// Gives those after the day `start`, up to and including `end`.
fn orders_between(db: State, buyer_id: Str, start: Date, end: Date) -> List<Date> {
  later = db.orders.all().under(buyer_id).after((buyer_id, start))
  later.through((buyer_id, end)).keys().map(key => key.1)
}

// Counts the calls that got through after the day `start`, if any, up to and including `end`.
fn calls_between(db: State, buyer_id: Str, start: Date?, end: Date) -> Int {
  claim (result > 0) == any key: (Text, Date, Text) {
    key.0 == buyer_id
      and got_through(db, key)
      and key.1 <= end
      and (start is not some(day) or day < key.1)
  }

  calls = db.check_ins.all().under(buyer_id).to_list()
  prove every (key, call) in calls { key.0 == buyer_id and db.check_ins.row(key) == call }
  calls.count(((key, call)) => {
    (start is not some(day) or day < key.1) and key.1 <= end and call.outcome.got_through
  })
}

// ## What the results have to say, in terms of the saved rows

spec fn is_true_to_the_book(db: State, it: Finished) -> Bool {
  closed = db.closed_follow_ups.row((it.buyer_id, it.id)) else return false
  is_back = has_ordered_again(db, it.buyer_id, closed)
  it.seller_id == closed.follow_up.seller_id
    and day_of(db, it.buyer_id, it.id, closed) == it.day
    and (closed.ending is :lost or is_own_order(db, it.buyer_id, it.id, it.day))
    and (it.reason is not none) == db.explanations.has((it.buyer_id, it.id))
    and match it.outcome {
      :after_call => closed.ending is :ordered and is_back and was_called(db, it.buyer_id, it.day)
      :without_call =>
        closed.ending is :ordered and is_back and not was_called(db, it.buyer_id, it.day)
      :came_back => closed.ending is :lost and is_back
      :lost => closed.ending is :lost and not is_back
    }
}

spec fn share_an_order(a: Finished, b: Finished) -> Bool {
  a.outcome is :after_call | :without_call
    and b.outcome is :after_call | :without_call
    and a.buyer_id == b.buyer_id
    and a.day == b.day
}

spec fn has_ordered_again(db: State, buyer_id: Str, closed: ClosedFollowUp) -> Bool {
  any day: Date {
    db.orders.has((buyer_id, day))
      and if closed.ending is :lost {
        day >= closed.closed_on
      } else {
        day > closed.follow_up.last_order
      }
  }
}

// A result is dated by the buyer's next order, or by the loss if there has been none.
spec fn day_of(db: State, buyer_id: Str, id: Str, closed: ClosedFollowUp) -> Date? {
  if has_ordered_again(db, buyer_id, closed) {
    next_order(db, buyer_id, id, closed)
  } else if closed.ending is :lost {
    closed.closed_on
  } else {
    none
  }
}

spec fn has_its_order(db: State, key: (Text, Text)) -> Bool {
  any day: Date { db.orders.has((key.0, day)) and belongs_to(db, key, day) }
}

// That follow-up was waiting for an order on that day, and none of the buyer's later ones was.
spec fn belongs_to(db: State, key: (Text, Text), day: Date) -> Bool {
  was_waiting(db, key, day)
    and not (db.open_follow_ups.row(key.0) is some(open) and open.last_order < day)
    and every later: (Text, Text) {
      if later.0 == key.0 and later.1 > key.1 { not was_waiting(db, later, day) }
    }
}

spec fn was_waiting(db: State, key: (Text, Text), day: Date) -> Bool {
  db.closed_follow_ups.row(key) is some(closed) and closed.follow_up.last_order < day
}

spec fn is_latest(db: State, buyer_id: Str, id: Str) -> Bool {
  standing.latest_closed_id(db, buyer_id) == id and not db.open_follow_ups.has(buyer_id)
}

// Someone got through to them after their previous order, and no later than that day.
spec fn was_called(db: State, buyer_id: Str, day: Date) -> Bool {
  previous = last_order_before(db, buyer_id, day)
  any key: (Text, Date, Text) {
    key.0 == buyer_id
      and got_through(db, key)
      and key.1 <= day
      and (previous is not some(ordered_on) or ordered_on < key.1)
  }
}

spec fn got_through(db: State, key: (Text, Date, Text)) -> Bool {
  db.check_ins.row(key)?.outcome is some(:spoke | :left_message)
}

spec fn is_due(db: State, key: (Text, Text), period: Period, today: Date) -> Bool {
  db.closed_follow_ups.row(key) is some(closed)
    and day_of(db, key.0, key.1, closed) is some(day)
    and is_in(period, day, today)
}

spec fn is_in(period: Period, day: Date, today: Date) -> Bool {
  days_ago = today.day_number() - day.day_number()
  match period {
    :month => days_ago < 30
    :quarter => days_ago < 90
    :year => days_ago < 365
    :all_time => true
  }
}
