// Dates and counts, worded in the same way on every screen.
import locale
import time { Date }

// "Tue, Mar 2, 2027". A serial runs for years, so the year is always there.
pub fn day(date: Date) -> Text { "{locale.date(date, :short_weekday)}, {locale.date(date)}" }

// "Mar 2 – Mar 9, 2027"
pub fn span(first: Date, last: Date) -> Text { span_dates(first, last).join(" – ") }

pub fn span_dates(first: Date, last: Date) -> List<Text> {
  if first == last { return [locale.date(last)] }
  start = locale.date(first, if first.year == last.year { :month_and_day } else { :medium })
  [start, locale.date(last)]
}

pub fn chapters(count: Int) -> Text { count.with_noun("chapter", "chapters") }

pub fn chapter_range(first: Int, last: Int) -> Text {
  if first == last { "chapter {first}" } else { "chapters {first}–{last}" }
}
