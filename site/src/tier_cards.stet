// The author's tiers, and her form for them.
import calls
import editing { Draft }
import icons { Icon }
import widgets/dialog { Dialog }
import ../../src/people { Person }
import ../../src/tiers { ListedTier, Terms }
import ./layout { Field }
import ./words

pub view TierCards(tiers: List<ListedTier>, people: List<Person>) {
  var is_adding = false

  <ul class="tier-cards">
    for tier in tiers {
      <TierCard tier={tier} readers={people.count(it => it.support.tier_id == tier.id)}/>
    }
    <li>
      <button class="add-tier" on.click={@is_adding = true}>
        <Icon name={icons.plus}/>"Add a tier"
      </button>
    </li>
  </ul>
  if @is_adding { <NewTierDialog on.close={@is_adding = false}/> }
}

view TierCard(tier: ListedTier, readers: Int) {
  live decision = calls.deciding_on(tier)
  live name = tier.terms.name
  var is_editing = false

  <li class="card">
    <hgroup>
      <h3>{@name}</h3>
      <p>"{words.chapters(tier.terms.lead)} ahead · {readers.with_noun("reader", "readers")}"</p>
    </hgroup>
    <button class="ghost icon" aria-label="Edit {@name}" on.click={@is_editing = true}>
      <Icon name={icons.pencil}/>
    </button>
    <button
      class="ghost icon"
      aria-label="Remove {@name}"
      on.click={if await confirm_removal(@name) { await Server.tiers.remove(@decision.seen) }}
    >
      <Icon name={icons.trash}/>
    </button>
    if @is_editing {
      <EditTierDialog tier={tier} on.close={@is_editing = false}/>
    }
  </li>
}

fn confirm_removal(name: Str) -> Bool {
  await dialog.confirm(
    "Remove {name}?",
    detail: "Anyone in it becomes a free reader, and keeps the chapters that they already have.",
    accept: "Remove",
    is_destructive: true,
  )
}

view NewTierDialog(on.close) {
  var draft = Draft<Terms>.blank()

  <Dialog aria-label="New tier" on.close={on.close()}>
    <form
      edits={edit @draft}
      key={1}
      on.submit={
        await Server.tiers.add(form)
        on.close()
      }
    >
      <h2>"New tier"</h2>
      <TierFields terms={edit @draft} on.cancel={on.close()}/>
    </form>
  </Dialog>
}

view EditTierDialog(tier: ListedTier, on.close) {
  var draft = Draft.of(tier.terms)

  <Dialog aria-label="Edit tier" on.close={on.close()}>
    <form
      edits={edit @draft}
      key={tier.id}
      on.submit={
        await Server.tiers.update(tier.id, form)
        on.close()
      }
    >
      <h2>"Edit tier"</h2>
      <TierFields terms={edit @draft} on.cancel={on.close()}/>
    </form>
  </Dialog>
}

view TierFields(edit terms: Draft<Terms>, on.cancel) {
  <Field label="Name" value={edit @terms.name} required autocomplete="off"/>
  <Field label="Chapters ahead of free readers" type="number" value={edit @terms.lead} required/>
  <p class="muted">
    "Once the serial has begun, a longer lead opens chapters at once, and that can't be taken back. With a shorter one, readers keep what they have."
  </p>
  <footer>
    <button type="button" on.click={on.cancel()}>"Cancel"</button>
    <button class="primary">"Save tier"</button>
  </footer>
}
