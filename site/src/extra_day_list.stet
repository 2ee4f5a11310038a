// The author's extra release days.
import icons { Icon }
import ../../src/extra_days { ExtraDay, Outcome }
import ./layout { Field }
import ./words

pub view ExtraDayList(days: List<ExtraDay>) {
  if days.is_empty() {
    <p class="muted">"No extra days are planned."</p>
  } else {
    <ul class="list">
      for extra in days { <ExtraDayRow extra={extra}/> }
    </ul>
  }
}

view ExtraDayRow(extra: ExtraDay) {
  live day = words.day(extra.day)

  <li>
    <Icon name={icons.gift}/>
    <div><span>{@day}</span><small>{caveat(extra.outcome)}</small></div>
    <button
      class="small"
      aria-label="Remove the extra day of {@day}"
      on.click={await Server.extra_days.remove(extra.day)}
    >
      "Remove"
    </button>
  </li>
}

table caveat(outcome: Outcome) -> Str {
  :extra_release => ""
  :usual_release => "It's now a usual day too, and has just one release."
  :no_chapter    => "No chapter is queued for it."
  :in_break      => "It's in a break, so nothing goes out."
  :before_start  => "It's before your start, so nothing goes out."
  :no_start      => "Nothing goes out until you choose a day to start."
}

pub view ExtraDayForm() {
  <form
    on.submit={
      await Server.extra_days.add(form)
      form.reset()
    }
  >
    <Field label="Extra day" name="day" type="date" required/>
    <div><button>"Add extra day"</button></div>
  </form>
}
