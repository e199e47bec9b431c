// Which order each follow-up is credited with, as orders are entered late, removed or corrected.
part of results

// By the follow-up's key. A loss has none.
type Credits = Map<(Text, Text), Date>

// Orders, by buyer and day.
type Taken = Set<(Text, Date)>

// A buyer's earlier follow-ups choose first.
fn credits_in(db: State) -> Credits {
  claim every key, day in result { is_in_its_silence(db, key, day) }
  claim are_distinct(result)
  claim every key: (Text, Text) { is_served(db, result, key) }

  var credits = Credits(), taken = Taken()
  for row in db.closed_follow_ups.all() {
    invariant are_distinct(credits)
    invariant every key, day in credits {
      is_in_its_silence(db, key, day)
        and not belongs_to_a_later_one(db, key, day)
        and _rest.rows_left().get(key) is none
        and every later: (Text, Text) {
          if _rest.rows_left().get(later) is not none { key < later }
        }
    }

    invariant every order: (Text, Date) {
      taken.has(order) == any id: Text { credits.get((order.0, id)) == order.1 }
    }

    invariant every key: (Text, Text) {
      if _rest.rows_left().get(key) is none { is_served(db, credits, key) }
    }

    key = row.key()
    day = order_for(db, key, row.value(), taken) else continue
    credits[key] = day
    taken.add((key.0, day))
  }

  credits
}

fn order_for(db: State, key: (Text, Text), closed: ClosedFollowUp, taken: Taken) -> Date? {
  proved require db.closed_follow_ups.row(key) == closed
  proved require every day: Date {
    if taken.has((key.0, day)) { not was_closed_by(db, key, day) }
  }

  claim if result is some(day) {
    is_in_its_silence(db, key, day)
      and not taken.has((key.0, day))
      and not belongs_to_a_later_one(db, key, day)
  }

  claim if has_its_order(db, key) { result is not none }
  claim every day: Date {
    if is_owed(db, key, day) and not taken.has((key.0, day)) { result == day }
  }

  if closed.ending is :lost { return none }
  (buyer_id, FollowUp { opened_on, last_order, .. }) = (key.0, closed.follow_up)

  // The first order while it was open counts, or else the last one before that, so that copying in
  // older orders doesn't take a result from its seller.
  if closing_order(db, key, closed) is some(closing) and not closed_a_later_one(db, key, closing) {
    by_then = orders_between(db, buyer_id, last_order, closed.closed_on).filter(day => {
      day == closing
        or (is_last_waiting(db, buyer_id, key.1, day) and not taken.has((buyer_id, day)))
    })

    return by_then.first_where(day => day >= opened_on) else by_then.last() else closing
  }

  // Its order has been removed. One that an earlier follow-up got is where this silence begins.
  var first = try first_order_after(db, buyer_id, last_order)
  while taken.has((buyer_id, first)) { first = try first_order_after(db, buyer_id, first) }
  if closed_a_later_one(db, key, first) or not is_before_next_assigned(db, key, first) {
    return none
  }

  first
}

// Gives the order that closed the follow-up, if that's still in the book.
fn closing_order(db: State, key: (Text, Text), closed: ClosedFollowUp) -> Date? {
  proved require db.closed_follow_ups.row(key) == closed
  claim every day: Date { (result == day) == was_closed_by(db, key, day) }

  if closed.ending is :lost { return none }
  ((buyer_id, id), last_order) = (key, closed.follow_up.last_order)
  if closed.order is some(day) {
    return if day > last_order and db.orders.has((buyer_id, day)) { day } else { none }
  }

  // An earlier release didn't save which it was, so this takes the last that it could have been.
  by_then = orders_between(db, buyer_id, last_order, closed.closed_on)
  var last: Date? = none
  for done, day in by_then {
    invariant if last is some(found) { could_have_closed(db, key, found) }
    invariant every i in 0..done {
      if could_have_closed(db, key, by_then[i]) { last is some(found) and by_then[i] <= found }
    }

    is_theirs = db.orders.get((buyer_id, day))?.entered_by == closed.closed_by
    if is_theirs and is_last_waiting(db, buyer_id, id, day) { last = day }
  }

  last
}

fn closed_a_later_one(db: State, key: (Text, Text), day: Date) -> Bool {
  claim result == belongs_to_a_later_one(db, key, day)

  ended_after(db, key).any(((later, closed)) => {
    closed.follow_up.last_order < day and closing_order(db, later, closed) == day
  })
}

fn is_before_next_assigned(db: State, key: (Text, Text), day: Date) -> Bool {
  claim result == precedes_later_ones(db, key, day)

  if db.open_follow_ups.get(key.0) is some(open) and open.opened_on <= day { return false }
  ended_after(db, key).all(((_, closed)) => day < closed.follow_up.opened_on)
}

// Gives the buyer's later follow-ups that have ended.
fn ended_after(db: State, key: (Text, Text)) -> List<((Text, Text), ClosedFollowUp)> {
  claim every (later, closed) in result {
    is_later(later, key) and db.closed_follow_ups.row(later) == closed
  }

  claim every later: (Text, Text) {
    if is_later(later, key) and db.closed_follow_ups.row(later) is some(closed) {
      result.has((later, closed))
    }
  }

  db.closed_follow_ups.all().under(key.0).to_list().filter(((other, _)) => other.1 > key.1)
}

// Whether this is the latest follow-up that's about the silence after an earlier order.
fn is_last_waiting(db: State, buyer_id: Str, id: Str, day: Date) -> Bool {
  claim result == was_last_waiting(db, (buyer_id, id), day)

  if db.open_follow_ups.get(buyer_id) is some(open) and open.last_order < day { return false }
  ended = db.closed_follow_ups.all().under(buyer_id).to_list()
  prove every (key, closed) in ended {
    key.0 == buyer_id and db.closed_follow_ups.row(key) == closed
  }

  prove every i in 0..ended.size {
    every j in 0..i { ended[j].0.1 < ended[i].0.1 }
  }

  prove every key: (Text, Text) {
    if key.0 == buyer_id and db.closed_follow_ups.row(key) is some(closed) {
      ended.has((key, closed))
    }
  }

  ended.last_where(((_, closed)) => closed.follow_up.last_order < day) is some((key, _))
    and key.1 == id
}

// ## What the credits have to be, in terms of the saved rows

// An order closed that follow-up, and the buyer ordered on that day, after going quiet.
spec fn is_in_its_silence(db: State, key: (Text, Text), day: Date) -> Bool {
  db.closed_follow_ups.row(key)?.ending == :ordered
    and was_waiting(db, key, day)
    and db.orders.has((key.0, day))
}

spec fn are_distinct(credits: Credits) -> Bool {
  every key, day in credits {
    every other, others_day in credits { key == other or key.0 != other.0 or day != others_day }
  }
}

// The follow-up has an order if it should have one.
spec fn is_served(db: State, credits: Credits, key: (Text, Text)) -> Bool {
  (not has_its_order(db, key) or credits.has(key)) and every day: Date {
    if is_owed(db, key, day) {
      credits.get(key) == day or any id: Text { id < key.1 and credits.get((key.0, id)) == day }
    }
  }
}

// The order that closed it is in the book, and wasn't removed and entered again to close another.
spec fn has_its_order(db: State, key: (Text, Text)) -> Bool {
  any day: Date {
    was_closed_by(db, key, day) and not belongs_to_a_later_one(db, key, day)
  }
}

// The book has an order for that day, which closed that follow-up.
spec fn was_closed_by(db: State, key: (Text, Text), day: Date) -> Bool {
  if db.closed_follow_ups.row(key)?.order is some(saved) {
    day == saved and is_in_its_silence(db, key, day)
  } else {
    could_have_closed(db, key, day)
      and every later: Date { later <= day or not could_have_closed(db, key, later) }
  }
}

spec fn could_have_closed(db: State, key: (Text, Text), day: Date) -> Bool {
  db.closed_follow_ups.row(key) is some(closed)
    and is_in_its_silence(db, key, day)
    and day <= closed.closed_on
    and db.orders.row((key.0, day))?.entered_by == closed.closed_by
    and was_last_waiting(db, key, day)
}

spec fn belongs_to_a_later_one(db: State, key: (Text, Text), day: Date) -> Bool {
  any later: (Text, Text) { is_later(later, key) and was_closed_by(db, later, day) }
}

// Its order was removed, and that's the first one that ends its silence. It's dated before the
// buyer's later follow-ups were assigned, and closed none of them.
spec fn is_owed(db: State, key: (Text, Text), day: Date) -> Bool {
  not has_its_order(db, key)
    and is_in_its_silence(db, key, day)
    and (every earlier: Date { earlier >= day or not is_in_its_silence(db, key, earlier) })
    and precedes_later_ones(db, key, day)
    and not belongs_to_a_later_one(db, key, day)
}

spec fn precedes_later_ones(db: State, key: (Text, Text), day: Date) -> Bool {
  (db.open_follow_ups.row(key.0) is not some(open) or day < open.opened_on)
    and every later: (Text, Text) {
      if is_later(later, key) and db.closed_follow_ups.row(later) is some(closed) {
        day < closed.follow_up.opened_on
      }
    }
}

spec fn is_later(other: (Text, Text), key: (Text, Text)) -> Bool {
  other.0 == key.0 and other.1 > key.1
}

// That follow-up was waiting for an order on that day, and none of the buyer's later ones was.
spec fn was_last_waiting(db: State, key: (Text, Text), day: Date) -> Bool {
  was_waiting(db, key, day)
    and not (db.open_follow_ups.row(key.0) is some(open) and open.last_order < day)
    and every later: (Text, Text) {
      if is_later(later, key) { not was_waiting(db, later, day) }
    }
}

spec fn was_waiting(db: State, key: (Text, Text), day: Date) -> Bool {
  db.closed_follow_ups.row(key) is some(closed) and closed.follow_up.last_order < day
}
