// A calendar of the coming releases and breaks, up to the day that the queue runs dry.
import locale
import time { Date, YearMonth }
import ../../src/forecast { Forecast }

const fewest_months = 3
const most_months = 6

table Mark | label: Str {
  release  | "Release day"
  pause    | "Break"
  dry      | "Queue runs dry"
}

// An extra day keeps its other mark, since the queue may run dry on it or before it.
table extra_label(mark: Mark?) -> Str {
  some(:release) => "Extra release day"
  some(:dry)     => "Extra day, on which the queue runs dry"
  else           => "Extra day, with no chapter"
}

pub view Months(forecast: Forecast, dry_day: Date?) {
  <div class="months">
    for month in months_to_show(forecast, dry_day) key "{month}" {
      <Month month={month} forecast={forecast} dry_day={dry_day}/>
    }
  </div>
  <ul class="legend">
    <li><span class="swatch mark-release past"></span>"Released"</li>
    for mark in Mark.all {
      <li><span class="swatch mark-{mark.name}"></span>{mark.label}</li>
    }
    <li><span class="swatch extra"></span>"Extra day"</li>
  </ul>
}

view Month(month: YearMonth, forecast: Forecast, dry_day: Date?) {
  <div class="month">
    <h3>{locale.date(month.first_day(), :month_and_year)}</h3>
    for weekday in 1..=7 {
      <small class="muted" aria-hidden="true">{locale.weekday_name(weekday, short: true)}</small>
    }
    for day in month.first_day().through(month.last_day()) key day.day {
      mark = mark_for(day, forecast, dry_day)
      is_extra = forecast.extra_days.has(day)
      <time
        datetime="{day}"
        class="mark-{mark?.name else "none"}"
        class.past={day < forecast.today}
        class.extra={is_extra}
        style.grid-column={day.weekday()}
        data-tip={if is_extra { extra_label(mark) } else { mark?.label }}
        aria-current={if day == forecast.today { "date" }}
      >
        {day.day}
      </time>
    }
  </div>
}

fn months_to_show(forecast: Forecast, dry_day: Date?) -> List<YearMonth> {
  first = forecast.today.year_month()
  last_day = dry_day else forecast.release_days.last() else forecast.today
  count = (first.months_until(last_day.year_month()) + 1).clamp(fewest_months, most_months)
  List.filled_by(count, i => first.plus_months(i)).filter_map(month => month)
}

fn mark_for(day: Date, forecast: Forecast, dry_day: Date?) -> Mark? {
  if day == dry_day { return :dry }
  if forecast.release_days.has(day) { return :release }
  if forecast.breaks.any(pause => pause.first <= day <= pause.last) { :pause } else { none }
}
