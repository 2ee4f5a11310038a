// The author's tiers, and the readers in them.
import avatar { Avatar }
import icons { Icon }
import extra/data_table { DataTable, FilterOption }
import widgets/dialog
import widgets/menus { Menu, MenuItem }
import ../../src/people { Person }
import ../../src/tiers { Rung }
import ./invite_dialog { InviteDialog }
import ./layout { Layout }
import ./move_dialog { MoveDialog }
import ./tier_cards { TierCards }
import ./words

view PeopleScreen() at "/desk/readers" in Layout {
  live everyone = await Server.people.list()
  live all_tiers = await Server.tiers.list()
  live ladder = await Server.tiers.ladder()
  var is_inviting = false
  var moving_id: Text? = none

  <title>"Readers"</title>
  <header>
    <h1>"Readers"</h1>
    <a class="button" href="/desk/readers/list">
      <Icon name={icons.clipboard_list}/>"Paste a list"
    </a>
    <button class="primary" on.click={@is_inviting = true}>
      <Icon name={icons.mail_plus}/>
      "Invite someone"
    </button>
  </header>
  <TierCards tiers={@all_tiers} people={@everyone}/>
  <PeopleTable people={@everyone} ladder={@ladder} on.move={@moving_id = value}/>
  if @is_inviting { <InviteDialog on.close={@is_inviting = false}/> }
  if @everyone.first_where(it => it.id == @moving_id) is some(person) {
    <MoveDialog person={person} tiers={@all_tiers} ladder={@ladder} on.close={@moving_id = none}/>
  }
}

view PeopleTable(people: List<Person>, ladder: List<Rung>, on.move: Text) {
  live tier_names = ladder.map(rung => FilterOption { value: rung.name, label: rung.name })
  live columns = [
    data_table.column("name", "Name"),
    data_table.column("email", "Email"),
    data_table.column("support.tier_name", "Tier", options: @tier_names),
    data_table.column("support.last_day", "Last day", searchable: false),
    data_table.column("support.reach", "Can read up to", searchable: false),
    data_table.actions_column("Account"),
  ]
  live table = data_table.table(people, person => person.id, @columns, default_sort: "name")

  <DataTable table={@table} label="Readers">
    view cell(person, field) {
      match field {
        "name" => <NameCell person={person}/>
        "support.tier_name" => {
          <button
            class="small"
            aria-label="Change the tier of {person.email}"
            on.click={on.move(person.id)}
          >
            {person.support.tier_name}
            <Icon name={icons.chevrons_up_down}/>
          </button>
        }
        "support.last_day" => <LastDayCell person={person}/>
        "support.reach" => <ReachCell person={person}/>
        "actions" => if person.may_change { <AccountMenu person={person}/> }
        else => "{@table.cell_text(person, field)}"
      }
    }
  </DataTable>
}

view NameCell(person: Person) {
  <span class="row name">
    <Avatar name={person.name}/>
    {person.name}
    if person.role is :author { <span class="badge primary">"Author"</span> }
    if person.is_invited { <span class="badge">"Invited"</span> }
    if person.is_disabled { <span class="badge danger">"Disabled"</span> }
  </span>
}

view LastDayCell(person: Person) {
  day = person.support.last_day else return

  <span class="last-day">
    {words.day(day)}
    if person.old_tier_name is some(tier) { <small class="muted">" Ended, was {tier}"</small> }
  </span>
}

view ReachCell(person: Person) {
  <span class="reach">
    if person.role is :author {
      "Everything"
    } else if person.support.reach == 0 {
      "Nothing yet"
    } else {
      "Chapter {person.support.reach}"
      if person.support.has_kept { <span class="muted">" (kept)"</span> }
    }
  </span>
}

view AccountMenu(person: Person) {
  <Menu class="ghost icon" aria-label="Account of {person.email}">
    view label() { <Icon name={icons.ellipsis}/> }
    if person.role is :author {
      <MenuItem on.click={await Server.people.set_role(person.id, :reader)}>
        "Make a reader"
      </MenuItem>
    } else {
      <MenuItem
        on.click={
          if await confirm_author(person.name) { await Server.people.set_role(person.id, :author) }
        }
      >
        "Make an author"
      </MenuItem>
    }
    <MenuItem on.click={await Server.people.set_disabled(person.id, not person.is_disabled)}>
      if person.is_disabled { "Enable account" } else { "Disable account" }
    </MenuItem>
    if person.is_invited {
      <MenuItem on.click={await Server.people.withdraw(person.id)}>"Withdraw invitation"</MenuItem>
    }
  </Menu>
}

fn confirm_author(name: Str) -> Bool {
  await dialog.confirm(
    "Make {name} an author?",
    detail: "They'll see every chapter, and can do all that you can, even disable your account.",
    accept: "Make an author",
  )
}
