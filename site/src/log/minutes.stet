// The log's table, which has a row for each whole minute of tonight.
import fields
import extra/data_table
import ./readings { Minute }
import ./recorder
import ./words

// The counts are as they're shown.
data Row { time: Text, came_in: Text, went_out: Text, in_bay: Text }
Row is fields.Fields

fn row_of(minute: Minute) -> Row {
  Row {
    time: words.clock(minute.seconds),
    came_in: minute.came_in.with_commas(),
    went_out: minute.went_out.with_commas(),
    in_bay: minute.in_bay.with_commas(),
  }
}

const columns = [
  data_table.column("time", "Time", sortable: false, width: 54),
  data_table.column("came_in", "In", sortable: false, width: 68, numeric: true),
  data_table.column("went_out", "Out", sortable: false, width: 68, numeric: true),
  data_table.column("in_bay", "In the bay", sortable: false, width: 78, numeric: true),
]

pub view Minutes() {
  live minutes = recorder.tonight.minutes()
  live rows = @minutes.map(row_of)
  live table = data_table.table(@rows, row => row.time, columns, is_paged: false)

  <data_table.Table
    class="minutes"
    table={@table}
    label="Tonight, minute by minute"
    empty="The first row comes at 1:00."
    cards={false}
    tabindex="0"
  />
}
