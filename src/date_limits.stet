// How far ahead the author may choose a date. One that's further off is taken for a slip of the
// finger. There are two limits, a few days apart, and she's told of both as five years.
import calls
import time { Date }

const max_years_ahead = 5
const max_days_ahead = 1_830

// For a start or a break.
pub fn check_within_1830_days(day: Date, today: Date, field: Str) {
  check_between(day, today, today.plus_days(max_days_ahead), field)
}

// For an extra day or a last day, which can be up to the very same date in five years.
pub fn check_within_five_years(day: Date, today: Date, field: Str) {
  check_between(day, today, today.plus_months(12 * max_years_ahead), field)
}

// `latest` is none if it would be past the last date that there is.
fn check_between(day: Date, today: Date, latest: Date?, field: Str) {
  if day < today {
    fail calls.invalid("That day has already passed.", field: field)
  }

  if latest is some(limit) and day > limit {
    fail calls.invalid("Choose a day in the next {max_years_ahead} years.", field: field)
  }
}
