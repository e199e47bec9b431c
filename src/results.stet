// How the follow-ups turned out, for the owner.
import fields
import time { Date }
import server/backend { Now, Staff }
import ../share/terms { LossReason, Outcome, Period }
import ./access
import ./account
import ./calendar
import ./state { ClosedFollowUp, Ending, State }

// `day` is that of the order, or else of the loss. `calls` counts those that got through.
pub data Finished {
  key id: Text,
  buyer_id: Text,
  buyer: Text,
  seller_id: Text,
  seller: Text,
  outcome: Outcome,
  day: Date,
  calls: Int,
  reason: LossReason?,
  note: Text,
}

pub Finished is fields.Fields

// A period ends with today.
export query within(staff: Staff, db: State, now: Now, period: Period) -> List<Finished> {
  today = calendar.farm_date(now)
  var found = List<Finished>()
  for row in db.closed_follow_ups.all() {
    finished = describe(db, staff, row.key().0, row.value()) else continue
    if period.days is some(days) and time.days_between(finished.day, today) >= days { continue }
    found.push(finished)
  }

  found
}

// The outcome is worked out from the orders and calls as they are now, so it follows any that are
// entered late or corrected.
fn describe(db: State, staff: Staff, buyer_id: Str, closed: ClosedFollowUp) -> Finished? {
  follow_up = closed.follow_up
  ordered_on = first_order_after(db, buyer_id, follow_up.last_order)
  day = ordered_on else closed.closed_on
  calls = calls_between(db, buyer_id, follow_up.last_order, day)
  why = access.explanation_for_owner(db, staff, buyer_id, follow_up.id)
  Finished {
    id: follow_up.id,
    buyer_id,
    buyer: access.buyer_for_owner(db, staff, buyer_id).details.name,
    seller_id: follow_up.seller_id,
    seller: account.name_of(db, follow_up.seller_id),
    outcome: try outcome_of(
      closed.ending,
      has_ordered: ordered_on is not none,
      was_called: calls > 0,
    ),
    day,
    calls,
    reason: why?.reason,
    note: why?.note else "",
  }
}

table outcome_of(ending: Ending, has_ordered: Bool, was_called: Bool) -> Outcome? {
  :ordered | true  | true  => :after_call
  :ordered | true  | false => :without_call
  :ordered | false | _     => none  // The order that closed it has been removed.
  :lost    | true  | _     => :came_back
  :lost    | false | _     => :lost
}

fn first_order_after(db: State, buyer_id: Str, day: Date) -> Date? {
  later = db.orders.all().under(buyer_id).after((buyer_id, day))
  later.limit(1).keys().first().map(key => key.1)
}

// Counts the calls that got through after the day `start`, up to and including `end`.
fn calls_between(db: State, buyer_id: Str, start: Date, end: Date) -> Int {
  calls = db.check_ins.all().under(buyer_id).to_list()
  calls.count(((key, call)) => start < key.1 <= end and call.outcome.got_through)
}
