// The author's first screen.
import icons { Icon }
import ../../src/desk { Preparations, Runway }
import ../../src/forecast { Forecast }
import ../../src/people
import ./ending_soon { EndingSoon }
import ./lanes { Lanes }
import ./layout { Layout }
import ./months { Months }
import ./release_table { ReleaseTable }
import ./runway { RunwayHeadline }
import ./words

view DeskScreen() at "/desk" in Layout {
  live runway = await Server.desk.runway()
  live preparations = await Server.desk.preparations()
  live outlook = await Server.forecast.current()
  live ending = await Server.people.ending_soon()

  <title>"Desk"</title>
  <header>
    <RunwayHeadline runway={@runway}/>
    <a class="button primary" href="/desk/chapters/new"><Icon name={icons.plus}/>"New chapter"</a>
  </header>
  if not @ending.is_empty() { <EndingSoon people={@ending}/> }
  if @runway is :not_scheduled {
    <Checklist done={@preparations}/>
  } else {
    <Outlook forecast={@outlook} runway={@runway}/>
  }
}

view Outlook(forecast: Forecast, runway: Runway) {
  <section>
    <h2>"Where each tier is"</h2>
    <Lanes lanes={forecast.lanes} written={forecast.written}/>
  </section>
  <section>
    <hgroup>
      <h2>"The months ahead"</h2>
      <p>"Your time zone is {forecast.zone.replace("_", " ")}."</p>
    </hgroup>
    <Months forecast={forecast} dry_day={if runway is :runs_dry(dry) { dry.day } else { none }}/>
  </section>
  <section id="dates">
    <h2>"Release dates"</h2>
    <ReleaseTable forecast={forecast}/>
  </section>
}

view Checklist(done: Preparations) {
  <ol class="list checklist">
    <Step to="/" title="Name your book" is_done={done.has_title}>
      "Give it a title, a pen name and a blurb."
    </Step>
    <Step to="/desk/readers" title="Set up your tiers" is_done={done.tiers > 0}>
      "Promise some supporters three chapters ahead, say, and others ten."
    </Step>
    <Step
      to="/desk/chapters"
      title="Queue your first chapters"
      is_done={done.chapters >= done.chapters_needed}
    >
      "The first release takes {words.chapters(done.chapters_needed)}, and you've queued {done.chapters}."
    </Step>
    <Step to="/desk/schedule" title="Choose a day to start" is_done={false}>
      "Every tier's dates are worked out from there."
    </Step>
  </ol>
}

view Step(to: Href, title: Str, is_done: Bool, children: view()) {
  <li class.done={is_done}>
    <Icon name={if is_done { icons.circle_check } else { icons.circle_dashed }}/>
    <div><a href={to}>{title}</a><small>children()</small></div>
    if is_done { <span class="badge success">"Done"</span> }
  </li>
}
