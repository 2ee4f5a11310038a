// Where the author moves a reader to another tier, having seen what that does, or sets their last
// day.
import calls
import widgets/dialog { Dialog }
import widgets/toasts
import ../../src/people { Person }
import ../../src/support { Support }
import ../../src/tiers { ListedTier, MoveBasis, Placement, Rung }
import ./layout { LastDayField }
import ./words

pub view MoveDialog(person: Person, tiers: List<ListedTier>, ladder: List<Rung>, on.close) {
  live support = person.support
  live decision = calls.deciding_on(MoveBasis {
    tiers,
    reader: Placement {
      reader_id: person.id,
      tier_id: @support.tier_id,
      last_day: @support.last_day,
    },
  })

  var picked: Rung? = none
  live tier_id = if @picked is some(rung) { rung.tier_id } else { @support.tier_id }

  <Dialog aria-label="Change tier" on.close={on.close()}>
    <form
      on.submit={
        await Server.tiers.move_reader(@decision.seen, form)
        toasts.show("{person.name}'s tier is saved.", kind: :success)
        on.close()
      }
    >
      <h2>"{person.name}'s tier"</h2>
      for rung in ladder key (rung.tier_id else "") {
        <label class="choice">
          <input
            type="radio"
            name="tier_id"
            aria-label={rung.name}
            value={rung.tier_id else ""}
            checked={rung.tier_id == @support.tier_id}
            required
            on.change={@picked = rung}
          />
          <span>
            <strong>{rung.name}</strong>
            <small class="effect">{effect(@support, rung)}</small>
          </span>
        </label>
      }
      if @tier_id is not none {
        <LastDayField value={if @support.tier_id is not none { @support.last_day }}/>
      }
      <footer>
        <button type="button" on.click={on.close()}>"Cancel"</button>
        <button class="primary">
          if @tier_id == @support.tier_id { "Save" } else { "Move" }
        </button>
      </footer>
    </form>
  </Dialog>
}

fn effect(support: Support, rung: Rung) -> Text {
  if rung.tier_id == support.tier_id {
    "Their tier now."
  } else if rung.reach > support.reach {
    "Opens {words.chapter_range(support.reach + 1, rung.reach)} at once, and for good."
  } else if rung.reach < support.reach {
    "They keep {words.chapter_range(1, support.reach)}, and wait for this tier to catch up."
  } else {
    "What they can read today stays the same."
  }
}
