import time { Date }

// The days are given by their short names, as in "Sat Sun".
pub fn off_on(names: Str) -> DaysOff {
  DaysOff {
    monday: names.contains("Mon"),
    tuesday: names.contains("Tue"),
    wednesday: names.contains("Wed"),
    thursday: names.contains("Thu"),
    friday: names.contains("Fri"),
    saturday: names.contains("Sat"),
    sunday: names.contains("Sun"),
  }
}

test "a day's number gives the weekday that the calendar has" (day: time.DayNumber) {
  expect Int(weekday_of(day)) + 1 == Date.from_day_number(day).weekday()
}

test "each day off is its own weekday's" {
  day = Weekday.all[each(0..7)]
  expect Weekday.all.filter(it => off_on(day.short).has(it)) == [day]
}
