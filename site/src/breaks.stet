// The author's planned breaks.
import icons { Icon }
import ../../src/calendar { Break }
import ../../src/planning
import ./break_dates { BreakDates }
import ./words
import ./layout { Field }

pub view BreakList(breaks: List<Break>) {
  if breaks.is_empty() {
    <p class="muted">"No breaks are planned."</p>
  } else {
    <ul class="list">
      for pause in breaks { <BreakRow pause={pause}/> }
    </ul>
  }
}

view BreakRow(pause: Break) {
  live days = words.span(pause.first, pause.last)

  <li>
    <Icon name={icons.coffee}/>
    <div><span><BreakDates pause={pause}/></span><small>{pause.note}</small></div>
    <button
      class="small"
      aria-label="Cancel the break of {@days}"
      on.click={await Server.planning.cancel_break(pause.id)}
    >
      "Cancel"
    </button>
  </li>
}

pub view BreakForm() {
  <form
    on.submit={
      await Server.planning.add_break(form)
      form.reset()
    }
  >
    <div class="pair">
      <Field label="First day off" name="first" type="date" required/>
      <Field label="Last day off" name="last" type="date" required/>
    </div>
    <Field label="What to tell readers (optional)" name="note" autocomplete="off"/>
    <div><button>"Add break"</button></div>
  </form>
}
