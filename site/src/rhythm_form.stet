// The days and the time at which chapters go out.
import editing { Draft }
import locale
import text_search
import widgets/combobox { Option, SelectField }
import widgets/toasts
import ../../src/calendar { Weekday }
import ../../src/planning { Rhythm }
import ./layout { Field }

pub view RhythmForm(rhythm: Rhythm, has_begun: Bool, zones: List<Text>) {
  var draft = Draft.of(rhythm).preset((edit new) => {
    if rhythm.starts_on is none and rhythm.zone == "UTC" and locale.zone_name() is some(here) {
      new.zone.set(here)
    }
  })

  <form
    edits={edit @draft}
    key={1}
    on.submit={
      await Server.planning.set_rhythm(form)
      toasts.show("The schedule is saved.", kind: :success)
    }
  >
    <fieldset class="weekdays" aria-label="Days of the week">
      for weekday in Weekday.all {
        <label>
          <input type="checkbox" value={weekday} checked={edit @draft.days}/>
          {locale.weekday_name(Int(weekday) + 1, short: true)}
        </label>
      }
    </fieldset>
    <div class="pair">
      <Field label="Time" type="time" value={edit @draft.time} required/>
      <ZoneField zone={edit @draft.zone} zones={zones}/>
    </div>
    if not has_begun or @draft.starts_on.value() != rhythm.starts_on {
      <div>
        <label>
          "Start on"
          <input type="date" aria-label="Start on" value={edit @draft.starts_on}/>
          <small>"Nothing goes out before this day, or while it's blank."</small>
        </label>
      </div>
    }
    <div><button class="primary">"Save schedule"</button></div>
  </form>
}

view ZoneField(edit zone: Draft<Text?>, zones: List<Text>) {
  var typed = ""
  live options = zones.map(option).filter(it => text_search.contains(it.label, @typed))

  <div>
    <label>
      "Time zone"
      <SelectField
        value={edit @zone}
        options={@options}
        saved={@zone.value().map(name => option(name))}
        on.search={@typed = value}
        required
      />
    </label>
  </div>
}

fn option(zone: Text) -> Option { Option { value: zone, label: zone.replace("_", " ") } }
