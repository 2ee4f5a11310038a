// Where the author says when chapters go out.
import widgets/dialog
import ../../src/desk
import ../../src/extra_days
import ../../src/planning
import ./breaks { BreakForm, BreakList }
import ./extra_day_list { ExtraDayForm, ExtraDayList }
import ./layout { Layout }
import ./rhythm_form { RhythmForm }
import ./runway { RunwayNote }

view ScheduleScreen() at "/desk/schedule" in Layout {
  live plan = await Server.planning.current()
  live extras = await Server.extra_days.coming()
  live zones = await Server.planning.zone_names()
  live runway = await Server.desk.runway()

  <title>"Schedule"</title>
  <header><h1>"Schedule"</h1></header>
  <RunwayNote runway={@runway}/>
  <div class="columns">
    <section>
      <hgroup>
        <h2>"Release days"</h2>
        <p>"On each of these, every tier gets its next chapter."</p>
      </hgroup>
      <RhythmForm rhythm={@plan.rhythm} has_begun={@plan.has_begun} zones={@zones}/>
    </section>
    <section id="extra-days">
      <hgroup>
        <h2>"Extra days"</h2>
        <p>"Every tier gets its next chapter at your usual time, and later ones come sooner."</p>
      </hgroup>
      <ExtraDayList days={@extras}/>
      <ExtraDayForm/>
    </section>
    <section id="breaks">
      <hgroup>
        <h2>"Planned breaks"</h2>
        <p>"Every tier pauses together, so each keeps its lead."</p>
      </hgroup>
      <BreakList breaks={@plan.breaks}/>
      <BreakForm/>
    </section>
  </div>
  <Ending is_finished={@plan.is_finished}/>
}

view Ending(is_finished: Bool) {
  <section>
    <hgroup>
      <h2>"The ending"</h2>
      <p>
        if is_finished {
          "The book is marked as finished, so releases go on until free readers have all of it."
        } else {
          "Your last few chapters are held back from free readers, to keep supporters ahead. Once you've queued the final one, mark the book as finished, and everyone will reach the end."
        }
      </p>
    </hgroup>
    <div>
      if is_finished {
        <button on.click={await Server.planning.set_finished(false)}>"Reopen the book"</button>
      } else {
        <button on.click={if await confirm_ending() { await Server.planning.set_finished(true) }}>
          "Mark as finished"
        </button>
      }
    </div>
  </section>
}

fn confirm_ending() -> Bool {
  await dialog.confirm(
    "Is the final chapter queued?",
    detail: "Free readers will catch up with your supporters. Once they've begun to, you can only reopen the book by writing enough to restore every lead.",
    accept: "Yes, it's finished",
  )
}
