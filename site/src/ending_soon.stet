// The supporters whose last day is coming up, soonest first.
import extra/data_table { Query }
import ../../src/people { Person }
import ./words

pub view EndingSoon(people: List<Person>) {
  // A whole month's supporters may share a day, and they mustn't crowd out the rest of the desk.
  var query = Query { page_size: 10 }
  live columns = [
    data_table.column("name", "Name"),
    data_table.column("email", "Email"),
    data_table.column("support.tier_name", "Tier"),
    data_table.column("support.last_day", "Last day"),
  ]
  live table = data_table.table(
    people,
    person => person.id,
    @columns,
    @query,
    default_sort: "support.last_day",
    on.query: @query = value,
  )

  <section id="ending">
    <hgroup>
      <h2>"Support that ends within a week"</h2>
      <p><a href="/desk/readers">"Change a last day"</a></p>
    </hgroup>
    <data_table.Table table={@table} label="Support that ends within a week">
      view cell(person, field) {
        if field == "support.last_day" and person.support.last_day is some(day) {
          {words.day(day)}
        } else {
          "{@table.cell_text(person, field)}"
        }
      }
    </data_table.Table>
    if @table.page_count > 1 { <data_table.Footer table={@table}/> }
  </section>
}
