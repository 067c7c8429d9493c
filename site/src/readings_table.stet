// A van's readings, newest first.
import fields
import icons { Icon }
import locale
import time { Date }
import extra/data_table
import widgets/dialog
import ../../src/readings
import ./wording

data ReadingRow { id: Text, date: Date, miles: Int, entered_by: Text, may_remove: Bool }

ReadingRow is fields.Fields

pub view ReadingsTable(van_id: Text, listed: [readings.ListedReading]) {
  live rows = listed.map(it => ReadingRow {
    id: it.id,
    date: it.mark.date,
    miles: it.mark.miles,
    entered_by: it.entered_by,
    may_remove: it.may_remove,
  })

  live columns = [
    data_table.column("date", "Day"),
    data_table.column("entered_by", "Entered by"),
    data_table.column("miles", "Odometer", numeric: true),
    data_table.actions_column("Remove"),
  ]
  live table = data_table.table(@rows, row => row.id, @columns)

  fn remove(row: ReadingRow) {
    question = "Remove the {wording.miles(row.miles)} read on {locale.date(row.date)}?"
    if await dialog.confirm(question, accept: "Remove it", is_destructive: true) {
      await Server.readings.remove(van_id, row.id)
    }
  }

  <data_table.Table table={@table} label="Readings" cards={false}>
    view cell(row, field) {
      match field {
        "date" => "{locale.date(row.date)}"
        "entered_by" => "{row.entered_by}"
        "miles" => "{wording.miles(row.miles)}"
        else => if row.may_remove {
          <button
            class="icon ghost small"
            aria-label="Remove {wording.miles(row.miles)}"
            data-tip="Remove"
            on.click={await remove(row)}
          >
            <Icon name={icons.x}/>
          </button>
        }
      }
    }
  </data_table.Table>
  if @rows.size > 10 { <data_table.Footer table={@table}/> }
}
