// The days on which one buyer ordered. Each of these reads only the orders that it needs.
import time { Date }
import ./state { State }

pub fn last_order(db: State, buyer_id: Str) -> Date? {
  claim if result is some(last) { db.orders.has((buyer_id, last)) }
  claim every day: Date {
    if db.orders.has((buyer_id, day)) { result is some(last) and day <= last }
  }

  newest = db.orders.all().under(buyer_id).reversed().limit(1).keys()
  newest.first().map(((_, ordered_on)) => ordered_on)
}

pub fn has_ordered_since(db: State, buyer_id: Str, day: Date) -> Bool {
  claim result == any later: Date { later > day and db.orders.has((buyer_id, later)) }

  last_order(db, buyer_id) is some(last) and last > day
}

pub fn first_order_after(db: State, buyer_id: Str, day: Date) -> Date? {
  claim if result is some(first) { db.orders.has((buyer_id, first)) and first > day }
  claim every other: Date {
    if other > day and db.orders.has((buyer_id, other)) { result is some(first) and first <= other }
  }

  // The prover knows that these two walks meet, but not where a date cuts them. Testing the order
  // on each side tells it, and is much quicker than reading all of the buyer's.
  previous = db.orders.all().under(buyer_id).through((buyer_id, day)).reversed().limit(1).keys()
  next = db.orders.all().under(buyer_id).after((buyer_id, day)).limit(1).keys()
  if previous.any(((_, other)) => other > day) or next.any(((_, other)) => other <= day) {
    panic("the walks meet at that day")
  }

  next.first().map(((_, ordered_on)) => ordered_on)
}

// Gives those after the day `start`, up to and including `end`.
pub fn orders_between(db: State, buyer_id: Str, start: Date, end: Date) -> List<Date> {
  claim every day: Date {
    result.has(day) == (start < day <= end and db.orders.has((buyer_id, day)))
  }

  claim every i in 0..result.size {
    every j in 0..i { result[j] < result[i] }
  }

  var days = List<Date>(), reached = start
  while first_order_after(db, buyer_id, reached) is some(next) and next <= end {
    invariant start <= reached
    invariant every day: Date {
      days.has(day) == (start < day <= reached and day <= end and db.orders.has((buyer_id, day)))
    }

    days.push(next)
    reached = next
  }

  days
}

// The prover doesn't know where a date cuts a walk, so this is only tested.
pub fn last_order_before(db: State, buyer_id: Str, day: Date) -> Date? {
  earlier = db.orders.all().under(buyer_id).before((buyer_id, day))
  earlier.reversed().limit(1).keys().first().map(((_, ordered_on)) => ordered_on)
}
