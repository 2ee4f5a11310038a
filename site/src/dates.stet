// Dates in the forms that the screens use.
import locale
import time { Date }

// "Tue, Mar 2, 2027". A serial runs for years, so the year is always there.
pub fn day(date: Date) -> Text { "{locale.date(date, :short_weekday)}, {locale.date(date)}" }

// "Mar 2 – Mar 9, 2027"
pub fn span(first: Date, last: Date) -> Text {
  if first == last { return locale.date(last) }
  start = locale.date(first, if first.year == last.year { :month_and_day } else { :medium })
  "{start} – {locale.date(last)}"
}
