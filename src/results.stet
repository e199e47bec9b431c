// How the follow-ups turned out, for the owner.
import fields
import time { Date }
import server/backend { Now, Staff }
import ../share/terms { LossReason, Outcome, Period }
import ./access
import ./account
import ./calendar
import ./credit { Credits, credits_in, has_its_order, is_in_its_silence }
import ./order_days { first_order_after, last_order_before }
import ./state { ClosedFollowUp, Ending, State }

// `day` is that of the order, or else of the loss. `calls` counts those that got through.
pub data Finished {
  key id: Text,
  buyer_id: Text,
  buyer: Text,
  seller_id: Text,
  seller: Text,
  outcome: Outcome,
  day: Date,
  calls: Int,
  reason: LossReason?,
  note: Text,
}

pub Finished is fields.Fields

// A period ends with today.
export query within(staff: Staff, db: State, now: Now, period: Period) -> List<Finished> {
  spec date = calendar.farm_date(now)
  claim if succeeds {
    every it in result {
      is_true_to_the_book(db, credits_in(db), it) and is_in(period, it.day, date)
    }
  }

  // Each follow-up that ended in the period shows once.
  claim if succeeds { result.all_distinct(it => (it.buyer_id, it.id)) }
  claim if succeeds {
    every buyer_id: Text, id: Text {
      if is_due(db, credits_in(db), buyer_id, id, period, date) {
        result.any(it => it.buyer_id == buyer_id and it.id == id)
      }
    }
  }

  // A follow-up keeps its result for as long as the order that closed it is in the book.
  claim if succeeds and period is :all_time {
    every buyer_id: Text, id: Text {
      if has_its_order(db, buyer_id, id) {
        result.any(it => it.buyer_id == buyer_id and it.id == id)
      }
    }
  }

  // No order is credited with closing two follow-ups.
  claim if succeeds {
    every it in result {
      every other in result { it.id == other.id or not share_an_order(it, other) }
    }
  }

  today = calendar.farm_date(now)
  credits = credits_in(db)
  var found = List<Finished>()
  for row in db.closed_follow_ups.all() {
    invariant every it in found {
      is_true_to_the_book(db, credits, it) and is_in(period, it.day, today)
    }

    invariant every it in found { _rest.rows_left().get((it.buyer_id, it.id)) is none }
    invariant found.all_distinct(it => (it.buyer_id, it.id))
    invariant every buyer_id: Text, id: Text {
      if is_due(db, credits, buyer_id, id, period, today)
          and _rest.rows_left().get((buyer_id, id)) is none {
        found.any(it => it.buyer_id == buyer_id and it.id == id)
      }
    }

    (buyer_id, id) = row.key()
    finished = describe(db, staff, credits, buyer_id, id, row.value()) else continue
    if period.days is some(days) and time.days_between(finished.day, today) >= days { continue }
    found.push(finished)
  }

  found
}

// The outcome is worked out from the orders and calls as they are now, so it follows any that are
// entered late or corrected.
fn describe(
  db: State,
  staff: Staff,
  credits: Credits,
  buyer_id: Str,
  id: Str,
  closed: ClosedFollowUp,
) -> Finished? {
  proved require db.closed_follow_ups.row((buyer_id, id)) == closed
  proved require if credits.get((buyer_id, id)) is some(day) {
    is_in_its_silence(db, buyer_id, id, day)
  }

  claim if succeeds {
    if result is some(it) {
      it.buyer_id == buyer_id and it.id == id and is_true_to_the_book(db, credits, it)
    } else {
      day_of(db, credits, buyer_id, id, closed) is none
    }
  }

  follow_up = closed.follow_up
  order: Date? = match closed.ending {
    :ordered => credits.get((buyer_id, id))
    :lost => came_back_on(db, buyer_id, closed.closed_on)
  }

  day = order else closed.closed_on
  calls = calls_between(db, buyer_id, last_order_before(db, buyer_id, day), day)
  why = access.explanation_for_owner(db, staff, buyer_id, id)
  Finished {
    id,
    buyer_id,
    buyer: access.buyer_for_owner(db, staff, buyer_id).details.name,
    seller_id: follow_up.seller_id,
    seller: account.name_of(db, follow_up.seller_id),
    outcome: try outcome_of(closed.ending, has_ordered: order is not none, was_called: calls > 0),
    day,
    calls,
    reason: why?.reason,
    note: why?.note else "",
  }
}

table outcome_of(ending: Ending, has_ordered: Bool, was_called: Bool) -> Outcome? {
  :ordered | true  | true  => :after_call
  :ordered | true  | false => :without_call
  :ordered | false | _     => none  // The order that closed it has been removed.
  :lost    | true  | _     => :came_back
  :lost    | false | _     => :lost
}

// A lost buyer comes back with their first order from the day of the loss.
fn came_back_on(db: State, buyer_id: Str, lost_on: Date) -> Date? {
  claim (result is not none) == any day: Date { day >= lost_on and db.orders.has((buyer_id, day)) }

  first_order_after(db, buyer_id, lost_on.plus_days(-1) else panic("no loss is that early"))
}

// Counts the calls that got through after the day `start`, if any, up to and including `end`.
fn calls_between(db: State, buyer_id: Str, start: Date?, end: Date) -> Int {
  claim (result > 0) == any called_on: Date, call_id: Text {
    got_through(db, buyer_id, called_on, call_id)
      and called_on <= end
      and (start is not some(day) or day < called_on)
  }

  calls = db.check_ins.all().under(buyer_id).to_list()
  prove every ((whose, called_on, call_id), call) in calls {
    whose == buyer_id and db.check_ins.row((whose, called_on, call_id)) == call
  }

  calls.count((((_, called_on, _), call)) => {
    (start is not some(day) or day < called_on) and called_on <= end and call.outcome.got_through
  })
}

// ## What the results have to say, in terms of the saved rows

spec fn is_true_to_the_book(db: State, credits: Credits, it: Finished) -> Bool {
  closed = db.closed_follow_ups.row((it.buyer_id, it.id)) else return false
  is_back = has_ordered_again(db, it.buyer_id, closed)
  it.seller_id == closed.follow_up.seller_id
    and day_of(db, credits, it.buyer_id, it.id, closed) == it.day
    and (closed.ending is :lost or is_in_its_silence(db, it.buyer_id, it.id, it.day))
    and (it.reason is not none) == db.explanations.has((it.buyer_id, it.id))
    and match it.outcome {
      :after_call => closed.ending is :ordered and is_back and was_called(db, it.buyer_id, it.day)
      :without_call =>
        closed.ending is :ordered and is_back and not was_called(db, it.buyer_id, it.day)
      :came_back => closed.ending is :lost and is_back
      :lost => closed.ending is :lost and not is_back
    }
}

spec fn share_an_order(a: Finished, b: Finished) -> Bool {
  a.outcome is :after_call | :without_call
    and b.outcome is :after_call | :without_call
    and a.buyer_id == b.buyer_id
    and a.day == b.day
}

spec fn has_ordered_again(db: State, buyer_id: Str, closed: ClosedFollowUp) -> Bool {
  any day: Date {
    db.orders.has((buyer_id, day))
      and if closed.ending is :lost {
        day >= closed.closed_on
      } else {
        day > closed.follow_up.last_order
      }
  }
}

// A result is dated by the buyer's next order, or by the loss if there has been none.
spec fn day_of(
  db: State,
  credits: Credits,
  buyer_id: Str,
  id: Str,
  closed: ClosedFollowUp,
) -> Date? {
  if closed.ending is :ordered {
    credits.get((buyer_id, id))
  } else if has_ordered_again(db, buyer_id, closed) {
    came_back_on(db, buyer_id, closed.closed_on)
  } else {
    closed.closed_on
  }
}

// Someone got through to them after their previous order, and no later than that day.
spec fn was_called(db: State, buyer_id: Str, day: Date) -> Bool {
  previous = last_order_before(db, buyer_id, day)
  any called_on: Date, call_id: Text {
    got_through(db, buyer_id, called_on, call_id)
      and called_on <= day
      and (previous is not some(ordered_on) or ordered_on < called_on)
  }
}

spec fn got_through(db: State, buyer_id: Str, called_on: Date, call_id: Str) -> Bool {
  db.check_ins.row((buyer_id, called_on, call_id))?.outcome is some(:spoke | :left_message)
}

spec fn is_due(
  db: State,
  credits: Credits,
  buyer_id: Str,
  id: Str,
  period: Period,
  today: Date,
) -> Bool {
  db.closed_follow_ups.row((buyer_id, id)) is some(closed)
    and day_of(db, credits, buyer_id, id, closed) is some(day)
    and is_in(period, day, today)
}

spec fn is_in(period: Period, day: Date, today: Date) -> Bool {
  days_ago = today.day_number() - day.day_number()
  match period {
    :month => days_ago < 30
    :quarter => days_ago < 90
    :year => days_ago < 365
    :all_time => true
  }
}
