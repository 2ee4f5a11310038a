// The date on which each tier gets each chapter.
import icons { Icon }
import extra/data_table { Column }
import ../../src/forecast { Forecast, Lane, ReleaseDate }
import ./words

pub view ReleaseTable(forecast: Forecast) {
  live columns = columns_for(forecast.lanes)
  live table = data_table.table(forecast.rows, row => "{row.number}", @columns)

  <data_table.Table table={@table} label="Release dates" empty="Free readers have every chapter.">
    view cell(row, field) {
      if field.to_int() is some(lane) and row.dates.get(lane) is some(date) {
        <DateCell date={date}/>
      } else {
        <span class="chapter"><span class="chapter-number">{row.number}</span>" {row.title}"</span>
      }
    }
  </data_table.Table>
  if @table.page_count > 1 { <data_table.Footer table={@table}/> }
}

// A tier's column is named by its lane's position. The one that's furthest ahead comes first.
fn columns_for(lanes: [Lane]) -> List<Column> {
  var columns = [data_table.column("title", "Chapter", sortable: false, cell_class: "wrap")].list()
  for i, lane in reverse lanes {
    columns.push(data_table.column("{i}", lane.rung.name, has_data: false))
  }

  columns
}

view DateCell(date: ReleaseDate) {
  if date.is_out {
    <span class="is-out"><Icon name={icons.check}/>"Out"</span>
  } else if date.day is some(day) {
    {words.day(day)}
  } else {
    <span class="muted">"Held back"</span>
  }
}
