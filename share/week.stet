// The days of the week, and which of them a buyer or the farm has off.
import time { Date }

pub table Weekday | label: Str  | short: Str {
  monday          | "Monday"    | "Mon"
  tuesday         | "Tuesday"   | "Tue"
  wednesday       | "Wednesday" | "Wed"
  thursday        | "Thursday"  | "Thu"
  friday          | "Friday"    | "Fri"
  saturday        | "Saturday"  | "Sat"
  sunday          | "Sunday"    | "Sun"
}

// Day 0 is 1 January 1970, which was a Thursday.
pub fn weekday_of(day: Int) -> Weekday { Weekday.all[(day.floor_mod(7) + 3) % 7] }

pub proof fn weekdays_are_the_calendars(date: Date) {
  claim Int(weekday_of(date.day_number())) + 1 == date.weekday()
}

// Each day is a field, so that a form can merge two people's changes to different days.
pub data DaysOff {
  monday: Bool = false,
  tuesday: Bool = false,
  wednesday: Bool = false,
  thursday: Bool = false,
  friday: Bool = false,
  saturday: Bool = false,
  sunday: Bool = false,
}

pub fn DaysOff.has(self, day: Weekday) -> Bool {
  match day {
    :monday => @monday
    :tuesday => @tuesday
    :wednesday => @wednesday
    :thursday => @thursday
    :friday => @friday
    :saturday => @saturday
    :sunday => @sunday
  }
}

pub fn DaysOff.union(self, other: DaysOff) -> DaysOff {
  claim every day: Weekday { result.has(day) == (@has(day) or other.has(day)) }

  DaysOff {
    monday: @monday or other.monday,
    tuesday: @tuesday or other.tuesday,
    wednesday: @wednesday or other.wednesday,
    thursday: @thursday or other.thursday,
    friday: @friday or other.friday,
    saturday: @saturday or other.saturday,
    sunday: @sunday or other.sunday,
  }
}

// With one day a week, a buyer who had stopped would take four weeks to turn quiet.
pub fn DaysOff.leaves_two_days(self) -> Bool { Weekday.all.count(day => not @has(day)) >= 2 }

// The rules and the mutations both ask those two, so only this would notice a mistake in them.
pub proof fn two_days_are_left(theirs: DaysOff, farms: DaysOff) {
  claim theirs.union(farms).leaves_two_days() == any day: Weekday {
    any other: Weekday {
      day != other
        and not (theirs.has(day) or farms.has(day) or theirs.has(other) or farms.has(other))
    }
  }
}
