// A bar for each tier, on a common scale of chapters.
import ../../src/forecast { Lane }
import ./words

// The scale begins this many chapters before free readers, so a long book's leads can be seen.
const lead_in = 3

pub view Lanes(lanes: List<Lane>, written: Int) {
  live hidden = max(0, (lanes.first()?.rung.reach else 0) - lead_in)

  <div class="lanes">
    for lane in lanes.reversed() key lane.rung.name {
      <p class="lane-name">
        <strong>{lane.rung.name}</strong>
        if lane.rung.lead > 0 {
          <small class="muted">"{words.chapters(lane.rung.lead)} ahead"</small>
        }
      </p>
      <div class="bar" role="img" aria-label={describe(lane, written)}>
        <Stretch kind="out" after={@hidden} last={lane.rung.reach}/>
        <Stretch kind="dated" after={lane.rung.reach} last={lane.dated}/>
        <Stretch kind="held" after={lane.dated} last={written}/>
      </div>
    }
  </div>
  <ul class="legend">
    <li><span class="swatch out"></span>"Out"</li>
    <li><span class="swatch dated"></span>"Has a date"</li>
    <li><span class="swatch held"></span>"Held back until you queue more"</li>
  </ul>
}

// A run of chapters, which is labeled with the number of its last.
view Stretch(kind: Literal, after: Int, last: Int) {
  if last > after {
    <span class="stretch {kind}" style.flex-grow={last - after}>{last}</span>
  }
}

fn describe(lane: Lane, written: Int) -> Text {
  (name, reach) = (lane.rung.name, lane.rung.reach)
  "{name}: {reach} out, {lane.dated - reach} with a date, {written - lane.dated} held back"
}
