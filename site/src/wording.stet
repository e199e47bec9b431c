// How the page words dates and numbers of days.
import locale
import time { Date }
import ../../share/rhythm { Rhythm }
import ../../src/profiles { LastCall }

pub fn days(count: Int) -> Text { count.with_noun("day", "days") }

pub fn half_days(count: Int) -> Text {
  if count % 2 == 0 { days(count / 2) } else { "{count / 2}.5 days" }
}

// This rounds down, so that a buyer who is only running late doesn't show as 1.5×.
pub fn times_usual(rhythm: Rhythm) -> Text {
  tenths = 20 * rhythm.silence / rhythm.usual_gap
  "{tenths / 10}.{tenths % 10}×"
}

pub fn silence(rhythm: Rhythm) -> Text {
  "{days(rhythm.silence)} silent, usually {half_days(rhythm.usual_gap)}"
}

pub fn ago(day: Date, today: Date) -> Text {
  count = time.days_between(day, today)
  match count {
    0 => "today"
    1 => "yesterday"
    else => "{count} days ago"
  }
}

pub fn last_call(latest: LastCall?, today: Date) -> Text {
  call = latest else return "Not called yet"
  "{call.outcome.label} {ago(call.day, today)}"
}

pub fn short_date(day: Date) -> Text { locale.date(day, :month_and_day) }

pub fn date_range(first: Date, last: Date) -> Text {
  if first == last { return locale.date(last) }
  start = if first.year == last.year { short_date(first) } else { locale.date(first) }
  "{start} to {locale.date(last)}"
}
