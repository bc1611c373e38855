// How the page writes dates and numbers of nights.
import locale
import time

pub fn nights(count: Int) -> Text { count.with_noun("night", "nights") }

pub fn dates(first: time.Date, last: time.Date) -> Text {
  if first == last { return locale.date(first) }

  start = if first.year == last.year {
    locale.date(first, :month_and_day)
  } else {
    locale.date(first)
  }

  "{start} – {locale.date(last)}"
}

// For where the year goes without saying.
pub fn short_dates(first: time.Date, last: time.Date) -> Text {
  start = locale.date(first, :month_and_day)
  if first == last { start } else { "{start} – {locale.date(last, :month_and_day)}" }
}
