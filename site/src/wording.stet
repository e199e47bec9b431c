// How the page words dates and numbers of days.
import locale
import time { Date }

pub fn days(count: Int) -> Text { count.with_noun("day", "days") }

pub fn short_date(day: Date) -> Text { locale.date(day, :month_and_day) }

pub fn date_range(first: Date, last: Date) -> Text {
  if first == last { return locale.date(last) }
  start = if first.year == last.year { short_date(first) } else { locale.date(first) }
  "{start} to {locale.date(last)}"
}
