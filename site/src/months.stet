// A calendar of the coming releases and breaks, up to the day that the queue runs dry.
import locale
import time { Date, YearMonth }
import ../../src/forecast { Forecast }

const fewest_months = 3
const most_months = 6

table Mark | label: Str {
  release  | "Release day"
  pause    | "Break"
  dry      | "Queue runs dry"
}

pub view Months(forecast: Forecast, dry_day: Date?) {
  <div class="months">
    for month in months_to_show(forecast, dry_day) key "{month}" {
      <Month month={month} forecast={forecast} dry_day={dry_day}/>
    }
  </div>
  <ul class="legend">
    <li><span class="swatch mark-release past"></span>"Released"</li>
    for mark in Mark.all {
      <li><span class="swatch mark-{mark.name}"></span>{mark.label}</li>
    }
  </ul>
}

view Month(month: YearMonth, forecast: Forecast, dry_day: Date?) {
  <div class="month">
    <h3>{locale.date(month.first_day(), :month_and_year)}</h3>
    for weekday in 1..=7 {
      <small class="muted" aria-hidden="true">{locale.weekday_name(weekday, short: true)}</small>
    }
    for day in month.first_day().through(month.last_day()) key day.day {
      mark = mark_for(day, forecast, dry_day)
      <time
        datetime="{day}"
        class="mark-{mark?.name else "none"}"
        class.past={day < forecast.today}
        style.grid-column={day.weekday()}
        data-tip={mark?.label}
        aria-current={if day == forecast.today { "date" }}
      >
        {day.day}
      </time>
    }
  </div>
}

fn months_to_show(forecast: Forecast, dry_day: Date?) -> List<YearMonth> {
  first = forecast.today.year_month()
  last_day = dry_day else forecast.release_days.last() else forecast.today
  count = (first.months_until(last_day.year_month()) + 1).clamp(fewest_months, most_months)
  List.filled_by(count, i => first.plus_months(i)).filter_map(month => month)
}

fn mark_for(day: Date, forecast: Forecast, dry_day: Date?) -> Mark? {
  if day == dry_day { return :dry }
  if forecast.release_days.has(day) { return :release }
  if forecast.breaks.any(pause => pause.first <= day <= pause.last) { :pause } else { none }
}
