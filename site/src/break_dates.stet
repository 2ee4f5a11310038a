// A break's days. A line may wrap between its two dates, but not inside one.
import ../../src/calendar { Break }
import ./words

pub view BreakDates(pause: Break) {
  for i, date in words.span_dates(pause.first, pause.last) key i {
    if i > 0 { " – " }
    <time>{date}</time>
  }
}
