// Which order each follow-up is credited with, as orders are entered late, removed or corrected.
// `order_for` chooses between the two rules. A follow-up is known by `buyer_id, id`, and a buyer's
// later ones have greater ids.
import time { Date }
import ./order_days { first_order_after, orders_between }
import ./state { ClosedFollowUp, FollowUp, State }

// The day of each follow-up's order, by `(buyer_id, id)`. A loss has none.
pub type Credits = Map<(Text, Text), Date>

// The orders that earlier follow-ups got, as `(buyer_id, day)`.
type Taken = Set<(Text, Date)>

// A buyer's earlier follow-ups choose first.
pub fn credits_in(db: State) -> Credits {
  claim every (buyer_id, id), day in result { is_in_its_silence(db, buyer_id, id, day) }
  claim are_distinct(result)
  claim every buyer_id: Text, id: Text { is_served(db, result, buyer_id, id) }

  var credits = Credits(), taken = Taken()
  for row in db.closed_follow_ups.all() {
    invariant are_distinct(credits)
    invariant every (buyer_id, id), day in credits {
      is_in_its_silence(db, buyer_id, id, day)
        and not belongs_to_a_later_one(db, buyer_id, id, day)
        and _rest.rows_left().get((buyer_id, id)) is none
        and every later: (Text, Text) {
          if _rest.rows_left().get(later) is not none { (buyer_id, id) < later }
        }
    }

    invariant every buyer_id: Text, day: Date {
      taken.has((buyer_id, day)) == any id: Text { credits.get((buyer_id, id)) == day }
    }

    invariant every buyer_id: Text, id: Text {
      if _rest.rows_left().get((buyer_id, id)) is none { is_served(db, credits, buyer_id, id) }
    }

    (buyer_id, id) = row.key()

    // Whatever is taken went to one of this buyer's earlier follow-ups.
    prove every day: Date {
      if taken.has((buyer_id, day)) {
        any earlier_id: Text {
          earlier_id < id and credits.get((buyer_id, earlier_id)) == day
        }
      }
    }

    day = order_for(db, buyer_id, id, row.value(), taken) else continue
    credits[(buyer_id, id)] = day
    taken.add((buyer_id, day))
  }

  credits
}

fn order_for(db: State, buyer_id: Str, id: Str, closed: ClosedFollowUp, taken: Taken) -> Date? {
  proved require db.closed_follow_ups.row((buyer_id, id)) == closed
  proved require every day: Date {
    if taken.has((buyer_id, day)) { not was_closed_by(db, buyer_id, id, day) }
  }

  claim if result is some(day) {
    is_in_its_silence(db, buyer_id, id, day)
      and not taken.has((buyer_id, day))
      and not belongs_to_a_later_one(db, buyer_id, id, day)
  }

  claim if has_its_order(db, buyer_id, id) { result is not none }
  claim every day: Date {
    if is_owed(db, buyer_id, id, day) and not taken.has((buyer_id, day)) { result == day }
  }

  if closed.ending is :lost { return none }

  // An order that was removed, and entered again to close a later follow-up, counts as removed.
  if closing_order(db, buyer_id, id, closed) is some(closing)
      and not closed_a_later_one(db, buyer_id, id, closing) {
    return order_while_in_book(db, buyer_id, id, closed, closing, taken)
  }

  order_once_removed(db, buyer_id, id, closed.follow_up, taken)
}

// ## The two rules

// While the order that closed it is in the book, a follow-up gets the first order while it was
// open, or else the last one before that. So copying in older orders doesn't take a result from its
// seller.
fn order_while_in_book(
  db: State,
  buyer_id: Str,
  id: Str,
  closed: ClosedFollowUp,
  closing: Date,
  taken: Taken,
) -> Date {
  FollowUp { opened_on, last_order, .. } = closed.follow_up
  its_own = orders_between(db, buyer_id, last_order, closed.closed_on).filter(day => {
    day == closing
      or not (is_awaited_by_a_later_one(db, buyer_id, id, day) or taken.has((buyer_id, day)))
  })

  its_own.first_where(day => day >= opened_on) else its_own.last() else closing
}

// Once that order is removed, a follow-up gets the first that ends its silence, if that's dated
// before the next follow-up was assigned and didn't close a later one.
fn order_once_removed(
  db: State,
  buyer_id: Str,
  id: Str,
  follow_up: FollowUp,
  taken: Taken,
) -> Date? {
  // The silence begins after any order that an earlier follow-up got.
  var first = try first_order_after(db, buyer_id, follow_up.last_order)
  while taken.has((buyer_id, first)) { first = try first_order_after(db, buyer_id, first) }
  if closed_a_later_one(db, buyer_id, id, first) { return none }
  if is_before_next_assigned(db, buyer_id, id, first) { first } else { none }
}

// ## The order that closed a follow-up

// Gives none if that's no longer in the book.
fn closing_order(db: State, buyer_id: Str, id: Str, closed: ClosedFollowUp) -> Date? {
  proved require db.closed_follow_ups.row((buyer_id, id)) == closed
  claim every day: Date { (result == day) == was_closed_by(db, buyer_id, id, day) }

  if closed.ending is :lost { return none }
  day = closed.order else return guess_closing_order(db, buyer_id, id, closed)
  if day > closed.follow_up.last_order and db.orders.has((buyer_id, day)) { day } else { none }
}

// An earlier release didn't save which it was, so this takes the last that it could have been.
fn guess_closing_order(db: State, buyer_id: Str, id: Str, closed: ClosedFollowUp) -> Date? {
  proved require db.closed_follow_ups.row((buyer_id, id)) == closed and closed.ending is :ordered
  claim if result is some(last) { could_have_closed(db, buyer_id, id, last) }
  claim every day: Date {
    if could_have_closed(db, buyer_id, id, day) { result is some(last) and day <= last }
  }

  by_then = orders_between(db, buyer_id, closed.follow_up.last_order, closed.closed_on)
  var last: Date? = none
  for done, day in by_then {
    // `last` is one that could have closed it, and no later one so far could have.
    invariant if last is some(found) { could_have_closed(db, buyer_id, id, found) }
    invariant every i in 0..done {
      if could_have_closed(db, buyer_id, id, by_then[i]) {
        last is some(found) and by_then[i] <= found
      }
    }

    is_theirs = db.orders.get((buyer_id, day))?.entered_by == closed.closed_by
    if is_theirs and not is_awaited_by_a_later_one(db, buyer_id, id, day) { last = day }
  }

  last
}

// ## What the buyer's later follow-ups have to do with an order on `day`

fn closed_a_later_one(db: State, buyer_id: Str, id: Str, day: Date) -> Bool {
  claim result == belongs_to_a_later_one(db, buyer_id, id, day)

  ended_after(db, buyer_id, id).any(((later_id, closed)) => {
    closed.follow_up.last_order < day and closing_order(db, buyer_id, later_id, closed) == day
  })
}

fn is_before_next_assigned(db: State, buyer_id: Str, id: Str, day: Date) -> Bool {
  claim result == precedes_later_ones(db, buyer_id, id, day)

  if db.open_follow_ups.get(buyer_id) is some(open) and open.opened_on <= day { return false }
  ended_after(db, buyer_id, id).all(((_, closed)) => day < closed.follow_up.opened_on)
}

// Whether one of them is about a silence that began before that day.
fn is_awaited_by_a_later_one(db: State, buyer_id: Str, id: Str, day: Date) -> Bool {
  claim result == was_a_later_one_waiting(db, buyer_id, id, day)

  if db.open_follow_ups.get(buyer_id) is some(open) and open.last_order < day { return true }
  ended_after(db, buyer_id, id).any(((_, closed)) => closed.follow_up.last_order < day)
}

// Gives those that have ended, with their ids.
fn ended_after(db: State, buyer_id: Str, id: Str) -> List<(Text, ClosedFollowUp)> {
  claim every (later_id, closed) in result {
    later_id > id and db.closed_follow_ups.row((buyer_id, later_id)) == closed
  }

  claim every later_id: Text {
    if later_id > id and db.closed_follow_ups.row((buyer_id, later_id)) is some(closed) {
      result.has((later_id, closed))
    }
  }

  var later = List<(Text, ClosedFollowUp)>()
  for row in db.closed_follow_ups.all().under(buyer_id) {
    invariant every (later_id, closed) in later {
      later_id > id and db.closed_follow_ups.row((buyer_id, later_id)) == closed
    }

    invariant every later_id: Text {
      if later_id > id and db.closed_follow_ups.row((buyer_id, later_id)) is some(closed) {
        later.has((later_id, closed)) or _rest.rows_left().get((buyer_id, later_id)) is not none
      }
    }

    (_, other_id) = row.key()
    if other_id > id { later.push((other_id, row.value())) }
  }

  later
}

// ## What the credits have to be, in terms of the saved rows

// An order closed that follow-up, and the buyer ordered on that day, after going quiet.
pub spec fn is_in_its_silence(db: State, buyer_id: Str, id: Str, day: Date) -> Bool {
  db.closed_follow_ups.row((buyer_id, id))?.ending == :ordered
    and was_waiting(db, buyer_id, id, day)
    and db.orders.has((buyer_id, day))
}

spec fn are_distinct(credits: Credits) -> Bool {
  every (buyer_id, id), day in credits {
    every (other_buyer_id, other_id), other_day in credits {
      if buyer_id == other_buyer_id and day == other_day { id == other_id }
    }
  }
}

// The follow-up has an order if it should have one.
spec fn is_served(db: State, credits: Credits, buyer_id: Str, id: Str) -> Bool {
  (not has_its_order(db, buyer_id, id) or credits.has((buyer_id, id))) and every day: Date {
    if is_owed(db, buyer_id, id, day) {
      credits.get((buyer_id, id)) == day or any earlier_id: Text {
        earlier_id < id and credits.get((buyer_id, earlier_id)) == day
      }
    }
  }
}

// The order that closed it is in the book, and wasn't removed and entered again to close another.
pub spec fn has_its_order(db: State, buyer_id: Str, id: Str) -> Bool {
  any day: Date {
    was_closed_by(db, buyer_id, id, day) and not belongs_to_a_later_one(db, buyer_id, id, day)
  }
}

// The book has an order for that day, which closed that follow-up.
spec fn was_closed_by(db: State, buyer_id: Str, id: Str, day: Date) -> Bool {
  if db.closed_follow_ups.row((buyer_id, id))?.order is some(saved) {
    day == saved and is_in_its_silence(db, buyer_id, id, day)
  } else {
    could_have_closed(db, buyer_id, id, day) and every later: Date {
      later <= day or not could_have_closed(db, buyer_id, id, later)
    }
  }
}

spec fn could_have_closed(db: State, buyer_id: Str, id: Str, day: Date) -> Bool {
  db.closed_follow_ups.row((buyer_id, id)) is some(closed)
    and is_in_its_silence(db, buyer_id, id, day)
    and day <= closed.closed_on
    and db.orders.row((buyer_id, day))?.entered_by == closed.closed_by
    and not was_a_later_one_waiting(db, buyer_id, id, day)
}

spec fn belongs_to_a_later_one(db: State, buyer_id: Str, id: Str, day: Date) -> Bool {
  any later_id: Text { later_id > id and was_closed_by(db, buyer_id, later_id, day) }
}

// Its order was removed, and that's the first one that ends its silence. It's dated before the
// buyer's later follow-ups were assigned, and closed none of them.
spec fn is_owed(db: State, buyer_id: Str, id: Str, day: Date) -> Bool {
  not has_its_order(db, buyer_id, id)
    and is_in_its_silence(db, buyer_id, id, day)
    and (every earlier: Date {
      earlier >= day or not is_in_its_silence(db, buyer_id, id, earlier)
    })
    and precedes_later_ones(db, buyer_id, id, day)
    and not belongs_to_a_later_one(db, buyer_id, id, day)
}

spec fn precedes_later_ones(db: State, buyer_id: Str, id: Str, day: Date) -> Bool {
  (db.open_follow_ups.row(buyer_id) is not some(open) or day < open.opened_on)
    and every later_id: Text {
      if later_id > id and db.closed_follow_ups.row((buyer_id, later_id)) is some(closed) {
        day < closed.follow_up.opened_on
      }
    }
}

spec fn was_a_later_one_waiting(db: State, buyer_id: Str, id: Str, day: Date) -> Bool {
  (db.open_follow_ups.row(buyer_id) is some(open) and open.last_order < day)
    or any later_id: Text { later_id > id and was_waiting(db, buyer_id, later_id, day) }
}

// That follow-up was about a silence that began before that day.
spec fn was_waiting(db: State, buyer_id: Str, id: Str, day: Date) -> Bool {
  db.closed_follow_ups.row((buyer_id, id)) is some(closed) and closed.follow_up.last_order < day
}
