import ./week { off_on }

fn usual_gap_in_days(orders: [Day], closures: [Span] = []) -> F64? {
  rhythm_of(orders, TimeOff { closures }, 1_000).map(rhythm => F64(rhythm.usual_gap) / 2.0)
}

fn pace_after(silence: Size, usual_gap: Int) -> Pace {
  pace_of(Rhythm { usual_gap: 2 * usual_gap, silence })
}

test "there's no rhythm until the third order" {
  expect usual_gap_in_days([]) is none
  expect usual_gap_in_days([0, 7]) is none
  expect usual_gap_in_days([0, 7, 14]) == 7.0
}

test "the usual gap is the median, so one long pause doesn't move it" {
  expect usual_gap_in_days([0, 7, 67, 73]) == 7.0
  expect usual_gap_in_days([0, 3, 7]) == 3.5
}

test "only the last eight gaps count" {
  // The gaps are 20, then four of 10, then four of 2. Nine would give 10, and seven would give 2.
  expect usual_gap_in_days([0, 20, 30, 40, 50, 60, 62, 64, 66, 68]) == 6.0
}

test "closed days are left out of the gaps and of the silence, once each" {
  closures = [
    Span { first: 2, last: 11 },
    Span { first: 8, last: 15 },
    Span { first: 30, last: 99 },
  ]
  expect rhythm_of([0, 21, 28], TimeOff { closures }, 60) == Rhythm { usual_gap: 14, silence: 1 }
  expect rhythm_of([0, 21, 28], TimeOff { closures }, 100) == Rhythm { usual_gap: 14, silence: 2 }
}

// Day 4 is a Monday.
test "a day off is left out every week, and only once if it's in a closure too" {
  weekends = TimeOff { weekly: off_on("Sat Sun") }
  expect rhythm_of([4, 11, 18], weekends, 24) == Rhythm { usual_gap: 10, silence: 4 }
  with_closure = TimeOff { ..weekends, closures: [Span { first: 22, last: 25 }] }
  expect rhythm_of([4, 11, 18], with_closure, 26) == Rhythm { usual_gap: 10, silence: 4 }
}

test "the day of an order counts even if it's a day off" {
  expect recent_gaps([8, 9, 10, 11], TimeOff { weekly: off_on("Sat Sun") }) == [1, 1, 1]
}

test "orders that come during a closure are still a day apart" {
  expect usual_gap_in_days([1, 5, 9], closures: [Span { first: 0, last: 10 }]) == 1.0
}

test "a buyer is late after their usual gap, and quiet at one and a half of them" {
  expect [10, 11, 14, 15].map(days => pace_after(days, 10)) == [:steady, :late, :late, :quiet]
  expect [1, 2, 3, 4].map(days => pace_after(days, 1)) == [:steady, :late, :late, :quiet]
}

test "buyers rank by their own pace, and quiet ones first" {
  ranked = [
    Rhythm { usual_gap: 6, silence: 12 },
    Rhythm { usual_gap: 60, silence: 60 },
    Rhythm { usual_gap: 14, silence: 14 },
    Rhythm { usual_gap: 2, silence: 3 },
    Rhythm { usual_gap: 60, silence: 40 },
  ]

  (i, j) = (each(0..5), each(0..5))
  expect ranked[i].ranks_above(ranked[j]) == (i < j)
}

type SmallDay = Int where 0 <= it < 40

// The model crosses the days off and the closed days off a calendar, and walks through what's left.
test "a rhythm is what a walk through the calendar gives" (
  ordered: List<SmallDay>,
  closed: List<(SmallDay, SmallDay)>,
  weekly: DaysOff,
) {
  DaysOff { monday, tuesday, wednesday, thursday, friday, saturday, sunday } = weekly
  is_off = [thursday, friday, saturday, sunday, monday, tuesday, wednesday]
  var orders = List<Day>(), gaps = List<Int>(), silence = 0
  for day in 0..=45 {
    if ordered.any(it => it == day) {
      if not orders.is_empty() { gaps.push(silence + 1) }
      orders.push(day)
      silence = 0
    } else if not is_off[day % 7] and closed.all(((first, last)) => day < first or day > last) {
      silence += 1
    }
  }

  while gaps.size > 8 { _ = gaps.remove(0) }
  gaps.sort()
  while gaps.size > 2 { gaps = copy gaps[1..gaps.size - 1] }
  closures = closed.map(((first, last)) => Span { first, last })
  found = rhythm_of(orders, TimeOff { weekly, closures }, 45)
  if orders.size < 3 {
    expect found is none
  } else {
    expect found == Rhythm { usual_gap: gaps[0] + gaps[gaps.size - 1], silence }
  }
}
