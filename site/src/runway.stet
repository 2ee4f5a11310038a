// How long the author's finished work will last.
import icons { Icon }
import locale
import ../../src/desk { DrySpell, Runway }
import ./words

// With less than this to go, the date is shown as a warning.
const low_days = 14

pub view RunwayHeadline(runway: Runway) {
  <hgroup class="headline {tone(runway)}">
    match runway {
      :not_scheduled => {
        <h1>"Get ready to launch"</h1>
        <p>"Nobody can read anything until you've chosen a day to start."</p>
      }
      :runs_dry(dry) => <DryHeadline dry={dry}/>
      :ends(day, _) => {
        <h1>"The book is finished"</h1>
        <p>"Free readers reach the end on {locale.date(day, :full)}."</p>
      }
      :ended(_) => {
        <h1>"The book is finished"</h1>
        <p>"Every reader has every chapter."</p>
      }
    }
  </hgroup>
}

view DryHeadline(dry: DrySpell) {
  live day = locale.date(dry.day, :full)

  if dry.next_release is some(next) {
    <h1>"Your queue runs dry on " <em>{@day}</em></h1>
    <p>
      "That's {dry.days_away.with_noun("day", "days")} away. You have enough for {dry.releases_left.with_noun("more release", "more releases")}, beginning on {words.day(next)}."
    </p>
  } else {
    <h1>"Your queue " <em>"is empty"</em></h1>
    <p>"Queue a chapter in time for {@day}, or every tier will wait, with its lead intact."</p>
  }
}

// The same in one line, for the screens where a change moves the date.
pub view RunwayNote(runway: Runway) {
  <p class="alert runway-note {tone(runway)}" role="status">
    <Icon name={icons.hourglass}/>
    match runway {
      :not_scheduled => "Nothing goes out until you choose a day to start."
      :runs_dry(dry) if dry.releases_left > 0 => "Your queue runs dry on {words.day(dry.day)}."
      :runs_dry(dry) => "Your queue is empty. The next release day is {words.day(dry.day)}."
      :ends(day, to_reopen) => {
        "The book is marked as finished, and ends on {words.day(day)}. A chapter that you add may open to supporters at once."
        <Reopening chapters={to_reopen}/>
      }
      :ended(to_reopen) => {
        "The book has ended. A chapter that you add opens to supporters at once."
        <Reopening chapters={to_reopen}/>
      }
    }
  </p>
}

view Reopening(chapters: Int) {
  if chapters > 0 {
    " As of now, reopening the book takes {chapters.with_noun("more chapter", "more chapters")}."
    " You can keep new ones as drafts until you have enough."
  }
}

fn tone(runway: Runway) -> Literal {
  match runway {
    :runs_dry(dry) if dry.releases_left == 0 => "danger"
    :runs_dry(dry) if dry.days_away < low_days => "warning"
    else => ""
  }
}
