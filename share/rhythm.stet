// A buyer's ordering rhythm, and how far beyond it they are. Days are numbered, so that this is all
// plain arithmetic.
import time
import ./week { DaysOff, Weekday, weekday_of }

pub type Day = time.DayNumber

// A closure, which includes its first and last days.
pub data Span { first: Day, last: Day }

// The days that are left out of a buyer's gaps and silence. Closures may overlap, in any order.
pub data TimeOff { weekly: DaysOff = DaysOff {}, closures: List<Span> = [] }

pub const min_orders = 3
pub const recent_gap_count = 8

// The median of an even number of gaps can end in a half, so a usual gap is counted in half days.
pub type HalfDays = Int where 2 <= it

// `silence` is how many days have counted since the buyer's last order.
pub data Rhythm { usual_gap: HalfDays, silence: Size }

// A buyer is `learning` until they have enough orders to have a rhythm.
pub type Pace = learning | steady | late | quiet

pub fn Pace.is_flagged(self) -> Bool { self is :late | :quiet }

pub spec fn is_open(day: Int, time_off: TimeOff) -> Bool {
  not time_off.weekly.has(weekday_of(day))
    and every closure in time_off.closures { day < closure.first or closure.last < day }
}

// Counts the days from `start` up to `end`, leaving out `end` and the time off.
fn open_days(start: Int, end: Int, time_off: TimeOff) -> Size {
  claim result == range_list(start, end).count(day => is_open(day, time_off))

  // Years of silence may meet years of closures, so this doesn't search them for each day.
  var open =
    List.filled_by(max(0, end - start), i => not time_off.weekly.has(weekday_of(start + i)))
  for done, closure in time_off.closures {
    invariant open.size == max(0, end - start)
    invariant every i in 0..open.size {
      open[i]
        == (not time_off.weekly.has(weekday_of(start + i))
          and every it in time_off.closures[..done] { start + i < it.first or it.last < start + i })
    }

    (from, to) = (max(start, closure.first), min(end, closure.last + 1))
    if from < to { open[from - start..to - start].fill(false) }
  }

  open.count(is_counted => is_counted)
}

// The day of an order counts even on a day off or during a closure, so a gap is never 0.
pub fn gap(earlier: Day, later: Day, time_off: TimeOff) -> Int {
  claim result == 1 + range_list(earlier + 1, later).count(day => is_open(day, time_off))

  1 + open_days(earlier + 1, later, time_off)
}

// `orders` has the oldest first, and so does the result.
pub fn recent_gaps(orders: [Day], time_off: TimeOff) -> List<Int> {
  claim result.size == max(0, min(orders.size - 1, 8))
  claim every i in 0..result.size {
    result[i] == gap(
      orders[orders.size - result.size + i - 1],
      orders[orders.size - result.size + i],
      time_off,
    )
  }

  recent = orders[max(0, orders.size - recent_gap_count - 1)..]
  List.filled_by(max(0, recent.size - 1), i => gap(recent[i], recent[i + 1], time_off))
}

// Whether `days` would be at `place`, counting from 0, if the gaps were put in order.
spec fn is_at_place(days: Int, place: Int, gaps: [Int]) -> Bool {
  gaps.count(other => other < days) <= place < gaps.count(other => other <= days)
}

// Adds the two middle gaps, which are the same one if there's an odd number of them.
fn median_in_half_days(gaps: [Int]) -> Int {
  require gaps.size > 0

  // Half of the gaps or more are no longer than the median, and half or more are no shorter.
  claim 2 * gaps.count(days => 2 * days <= result) >= gaps.size
  claim 2 * gaps.count(days => 2 * days >= result) >= gaps.size

  // It's exactly halfway between the two in the middle.
  claim any lower in gaps {
    is_at_place(lower, (gaps.size - 1) / 2, gaps)
      and is_at_place(result - lower, gaps.size / 2, gaps)
  }

  sorted = gaps.sorted()
  prove is_at_place(sorted[(sorted.size - 1) / 2], (gaps.size - 1) / 2, gaps)
  prove is_at_place(sorted[sorted.size / 2], gaps.size / 2, gaps)
  sorted[(sorted.size - 1) / 2] + sorted[sorted.size / 2]
}

// `orders` has the oldest first.
pub fn rhythm_of(orders: [Day], time_off: TimeOff, today: Day) -> Rhythm? {
  claim (result is none) == (orders.size < 3)
  claim if result is some(rhythm) {
    rhythm.usual_gap == median_in_half_days(recent_gaps(orders, time_off))
      and rhythm.silence
        == range_list(orders[orders.size - 1] + 1, today + 1).count(day => is_open(day, time_off))
  }

  if orders.size < min_orders { return none }
  Rhythm {
    usual_gap: median_in_half_days(recent_gaps(orders, time_off)),
    silence: open_days(orders[orders.size - 1] + 1, today + 1, time_off),
  }
}

pub fn Rhythm.half_days_beyond(self) -> Int { 2 * @silence - @usual_gap }

// Asking for three days as well keeps a weekend from making a daily buyer look quiet.
pub fn pace_of(rhythm: Rhythm?) -> Pace {
  claim (result is :learning) == (rhythm is none)
  claim if rhythm is some(it) {
    (result is :late | :quiet) == (2 * it.silence > it.usual_gap)
      and (result is :quiet)
        == (4 * it.silence >= 3 * it.usual_gap and 2 * (it.silence - 3) >= it.usual_gap)
  }

  known = rhythm else return :learning
  beyond = known.half_days_beyond()
  if beyond <= 0 { return :steady }
  if 2 * beyond >= known.usual_gap and beyond >= 2 * 3 { :quiet } else { :late }
}

// Quiet buyers rank first. After that it's whoever has been silent for the most of their own usual
// gaps, and then for the most days.
pub fn Rhythm.ranks_above(self, other: Rhythm) -> Bool {
  (is_quiet, other_is_quiet) = (pace_of(self) is :quiet, pace_of(other) is :quiet)
  (is_quiet, i128(@silence) * other.usual_gap, @silence)
    > (other_is_quiet, i128(other.silence) * @usual_gap, other.silence)
}

// Sorting needs these two facts, or it may leave the buyers in any order.
pub proof fn ranks_are_ordered(a: Rhythm, b: Rhythm, c: Rhythm) {
  claim not (a.ranks_above(b) and b.ranks_above(a))
  claim if a.ranks_above(c) { a.ranks_above(b) or b.ranks_above(c) }
}

pub proof fn ranks_are_fair(a: Rhythm, b: Rhythm) {
  spec (a_is_quiet, b_is_quiet) = (pace_of(a) is :quiet, pace_of(b) is :quiet)
  claim if a_is_quiet and not b_is_quiet { a.ranks_above(b) }

  // Otherwise it's whoever has the greater silence / usual_gap.
  claim if a_is_quiet == b_is_quiet and a.silence * b.usual_gap > b.silence * a.usual_gap {
    a.ranks_above(b)
  }

  // Another day of silence never moves a buyer down the list, and nor does a shorter usual gap.
  claim if a.silence >= b.silence and a.usual_gap <= b.usual_gap { not b.ranks_above(a) }
}

// What must never happen to a seller who relies on the flags, whatever the dates are.
pub proof fn flags_are_fair(orders: [Day], time_off: TimeOff, today: Day) {
  spec is_flagged = pace_of(rhythm_of(orders, time_off, today)).is_flagged()

  // A new buyer isn't chased.
  claim if orders.size < 3 { not is_flagged }

  // Nor is one who ordered today or yesterday, or has been closed ever since their last order.
  claim if orders.last() is some(last) and today <= last + 1 { not is_flagged }
  claim if orders.last() is some(last)
      and time_off.closures.any(it => it.first <= last + 1 and today <= it.last) {
    not is_flagged
  }

  // Nor is one who has waited this long, or longer, in most of their recent gaps.
  spec gaps = recent_gaps(orders, time_off)
  claim if rhythm_of(orders, time_off, today) is some(rhythm)
      and 2 * gaps.count(days => days >= rhythm.silence) > gaps.size {
    not is_flagged
  }

  // Nobody is missed who has been silent for longer than most of their recent gaps.
  claim if rhythm_of(orders, time_off, today) is some(rhythm)
      and 2 * gaps.count(days => days < rhythm.silence) > gaps.size {
    is_flagged
  }
}

// What must never happen to a buyer when more time off is entered, whatever it overlaps.
pub proof fn time_off_is_fair(orders: [Day], less: TimeOff, more: TimeOff, today: Day) {
  require every day: Weekday {
    if less.weekly.has(day) { more.weekly.has(day) }
  }

  require every closure in less.closures { more.closures.has(closure) }

  claim if rhythm_of(orders, less, today) is some(before)
      and rhythm_of(orders, more, today) is some(after) {
    since = range_list(orders[orders.size - 1] + 1, today + 1)

    // It never adds to their silence, and takes off just one for each day that wasn't left out yet.
    after.silence <= before.silence <= since.size
      and before.silence - after.silence
        == since.count(day => is_open(day, less) and not is_open(day, more))
  }

  if orders.last() is some(last) { counts_differ(last + 1, today + 1, less, more) }
}

proof fn counts_differ(start: Int, end: Int, less: TimeOff, more: TimeOff) {
  require every day: Int {
    if is_open(day, more) { is_open(day, less) }
  }

  decreases end - start

  spec days = range_list(start, end)
  claim days.count(day => is_open(day, less)) - days.count(day => is_open(day, more))
    == days.count(day => is_open(day, less) and not is_open(day, more))

  if start < end { counts_differ(start, end - 1, less, more) }
}
