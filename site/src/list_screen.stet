// Where the author pastes a list of supporters, and sees what it would do before she confirms it.
import calls
import router
import extra/data_table { DataTable }
import widgets/toasts
import ../../src/lists { Effect, PastedList, Preview }
import ../../src/tiers
import ./layout { LastDayField, Layout }
import ./words

view ListScreen() at "/desk/readers/list" in Layout {
  live all_tiers = await Server.tiers.list()
  var previewed: PastedList? = none

  // This asks the server first, so that a refusal is shown at its field.
  action open_preview(list: PastedList) {
    skip if running

    _ = await Server.lists.preview(list)
    @previewed = list
  }

  <title>"Paste a list"</title>
  <header><h1>"Paste a list"</h1></header>

  // It's only hidden during the preview, so her text is there if she comes back.
  <form class="pasting" key={1} hidden={@previewed is not none} on.submit={open_preview(form)}>
    <div>
      <label>
        "People"
        <textarea name="text" aria-label="People" rows="10" spellcheck="false" required></textarea>
        <small>
          "One to a line, as an address or as Name <address>. Anyone who has no account is invited."
        </small>
      </label>
    </div>
    <div>
      <label>
        "Tier"
        <select name="tier_id" required>
          <option value="">
            if @all_tiers.is_empty() { "Add a tier first" } else { "Choose a tier" }
          </option>
          for tier in @all_tiers { <option value={tier.id}>{tier.terms.name}</option> }
        </select>
      </label>
    </div>
    <LastDayField/>
    <footer>
      <button type="button" on.click={router.push("/desk/readers")}>"Cancel"</button>
      <button class="primary">"Preview"</button>
    </footer>
  </form>
  if @previewed is some(list) { <LivePreview list={list} on.back={@previewed = none}/> }
}

// The preview follows releases, and other authors' changes.
view LivePreview(list: PastedList, on.back) {
  live preview = Server.lists.preview(list)

  if @preview.failure is some(refusal) {
    <p class="alert danger" role="alert">{refusal.message}</p>
    <div><button on.click={on.back()}>"Back to the list"</button></div>
  } else if @preview is some(shown) {
    <Decision list={list} preview={shown} on.back={on.back()}/>
  }
}

view Decision(list: PastedList, preview: Preview, on.back) {
  live decision = calls.deciding_on(preview.basis)
  live worse_off = preview.effects.count(it => it.moves_down or it.ends_sooner)

  <form
    class="decision"
    on.submit={
      await Server.lists.confirm(@decision.seen, list)
      toasts.show("The list is saved.", kind: :success)
      router.push("/desk/readers")
    }
  >
    <p class="summary">{summary(list, preview)}</p>
    if @worse_off > 0 {
      <p class="alert warning">
        "{people(@worse_off)} would move down, or have their support end sooner. They're listed first."
      </p>
    }
    <div class="row">
      <button type="button" on.click={on.back()}>"Back to the list"</button>
      <button class="primary">"Confirm"</button>
    </div>
  </form>
  <Effects preview={preview}/>
}

fn people(count: Int) -> Text { count.with_noun("person", "people") }

fn summary(list: PastedList, preview: Preview) -> Text {
  until: Text = if list.last_day is some(day) {
    " through {words.day(day)}"
  } else {
    ", with no last day"
  }

  invited = preview.effects.count(it => it.is_new)
  mail: Text = if invited == 0 {
    "Nobody would be mailed."
  } else {
    "{people(invited)} would be invited by mail."
  }

  "This puts {people(preview.effects.size)} in {preview.tier_name}{until}. {mail} Chapters that open at once can't be taken back."
}

// It can't be sorted, so that those who are marked stay first.
view Effects(preview: Preview) {
  live columns = [
    data_table.column("name", "Name", sortable: false),
    data_table.column("email", "Email", sortable: false),
    data_table.column("support.tier_name", "Now", sortable: false, cell_class: "wrap"),
    data_table.column("notes", "Notes", has_data: false),
    data_table.column("opens", "Opens at once", has_data: false),
  ]
  live table = data_table.table(preview.effects, effect => effect.email, @columns)

  <DataTable table={@table} label="Preview">
    view cell(effect, field) {
      match field {
        "support.tier_name" => "{support_now(effect)}"
        "notes" => <Marks effect={effect}/>
        "opens" => if preview.reach > effect.support.reach {
          {words.chapter_range(effect.support.reach + 1, preview.reach)}
        } else {
          <span class="muted">"none"</span>
        }
        else => "{@table.cell_text(effect, field)}"
      }
    }
  </DataTable>
}

fn support_now(effect: Effect) -> Text {
  if effect.is_new { return "No account" }
  tier = effect.support.tier_name
  day = effect.support.last_day else return tier
  was = effect.old_tier_name else return "{tier} through {words.day(day)}"
  "{tier}, was {was} through {words.day(day)}"
}

view Marks(effect: Effect) {
  if not (effect.moves_down or effect.ends_sooner or effect.is_new or effect.is_disabled) { return }
  <span class="row marks">
    if effect.moves_down { <span class="badge warning">"Moves down"</span> }
    if effect.ends_sooner { <span class="badge warning">"Ends sooner"</span> }
    if effect.is_new { <span class="badge primary">"To be invited"</span> }
    if effect.is_disabled { <span class="badge danger">"Stays disabled"</span> }
  </span>
}
