// Today's date, and checks on a date that someone enters. Everyone goes by the date in Poland, so
// they all see the same flags. The farm's days off and closures are in farm_calendar.stet.
import calls
import time { Date }
import tzdata
import server/backend { Now, User }

const farm_zone = tzdata.load("Europe/Warsaw") else panic("the database has Poland")

pub fn farm_date(now: Moment) -> Date { farm_zone.to_local(now).date }

export query today(_user: User, now: Now) -> Date { farm_date(now) }

// A date field turns a year that's typed as "27" into 0027.
pub fn check_year(day: Date, field: Str) {
  if day.year < 2000 {
    fail calls.invalid("Check the year. {day} is too long ago.", field: field)
  }
}

pub fn check_has_come(day: Date, now: Moment) {
  claim succeeds == (day.year >= 2000 and day <= farm_date(now))

  check_year(day, "day")
  if day > farm_date(now) {
    fail calls.invalid("That day hasn't come yet.", field: "day")
  }
}

// As in "4 March 2027", for a refusal.
pub fn in_words(day: Date) -> Text { "{day.day} {time.month_names[day.month - 1]} {day.year}" }
