// What has been changed on a flight since its first seal.
import fields
import locale
import extra/data_table
import ../../src/amendments { ShownChange }
import ./table_parts { Pager }

data Row { number: Int, change: ShownChange }

Row is fields.Fields

// It can't be sorted, so the oldest is always first.
pub view ChangeRecord(changes: List<ShownChange>) {
  live columns = [
    data_table.column("change.what", "Changed", sortable: false),
    data_table.column("change.was", "From", sortable: false),
    data_table.column("change.became", "To", sortable: false),
    data_table.column("change.author", "By", sortable: false),
    data_table.column("when", "When", has_data: false),
  ]
  live rows = List.filled_by(changes.size, number => Row { number, change: changes[number] })
  live table = data_table.table(@rows, row => "{row.number}", @columns)

  <section class="stack">
    <h2>"Changed after sealing"</h2>
    <data_table.Table table={@table} label="Changes">
      view cell(row, field) {
        match field {
          "change.what" if row.change.reason is some(reason) => <span class="value">
            "{row.change.what} ({reason})"
          </span>
          "when" => "{locale.date_time(row.change.at)}"
          else => <span class="value">{@table.cell_text(row, field)}</span>
        }
      }
    </data_table.Table>
    <Pager table={@table}/>
  </section>
}
