// Dates in the forms that the screens use.
import locale
import time { Date }

// "Tue, Mar 2, 2027". A serial runs for years, so the year is always there.
pub fn day(date: Date) -> Text { "{locale.date(date, :short_weekday)}, {locale.date(date)}" }
