// The sightings in an observer's own log, with buttons to correct and remove them.
import calls
import fields
import icons { Icon }
import extra/data_table
import widgets/toasts
import ../../share/sighting { Sighting }
import ../../src/flights { ShownFlight }
import ../../src/logs
import ../../src/sighting_log { Entry }
import ./sighting_forms { SightingEditor }

data Row { entry: Entry }

Row is fields.Fields

pub view LogTable(flight: ShownFlight, entries: List<Entry>, is_open: Bool) {
  var editing_id: Int? = none
  live columns = columns_for(is_open)

  // With the latest first, a sighting appears just under the form that added it.
  live table = data_table.table(
    entries.map(entry => Row { entry }),
    row => "{row.entry.id}",
    @columns,
    default_sort: "-entry.sighting.time",
  )

  <data_table.Table table={@table} label="Your sightings" empty="No sightings." cards={false}>
    view cell(row, field) {
      entry = row.entry
      match field {
        "entry.sighting.time" => {
          <span class="number">"{entry.sighting.time}"</span>
          if not flight.plan.covers(entry.sighting.time) {
            <span class="badge warning">"Outside flight"</span>
          }
        }
        "entry.sighting.size" => "{entry.sighting.size.with_commas()}"
        "actions" => <RowButtons
          flight_id={flight.id}
          entry={entry}
          on.edit={@editing_id = entry.id}
        />
        else => "{@table.cell_text(row, field)}"
      }
    }
  </data_table.Table>
  if not entries.is_empty() { <data_table.Footer table={@table}/> }
  if entries.first_where(it => @editing_id == it.id) is some(entry) {
    <SightingEditor flight={flight} entry={entry} on.close={@editing_id = none}/>
  }
}

fn columns_for(is_open: Bool) -> List<data_table.Column> {
  var columns: List<data_table.Column> = [
    data_table.column("entry.sighting.time", "Time"),
    data_table.column("entry.sighting.species", "Species"),
    data_table.column("entry.sighting.size", "Size"),
  ]
  if is_open {
    columns.push(data_table.actions_column("Actions", width: 80))
  }

  columns
}

view RowButtons(flight_id: Int, entry: Entry, on.edit) {
  live decision = calls.deciding_on(entry)
  live name = "{entry.sighting.species} at {entry.sighting.time}"

  <button class="ghost icon small" aria-label="Correct {@name}" on.click={on.edit()}>
    <Icon name={icons.pencil}/>
  </button>
  <button
    class="ghost icon small"
    aria-label="Remove {@name}"
    on.click={
      await Server.logs.remove(flight_id, @decision.seen)
      offer_undo(flight_id, entry.sighting)
    }
  >
    <Icon name={icons.trash}/>
  </button>
}

// This is outside the row's view, since the row has gone by the time Undo is pressed.
action offer_undo(flight_id: Int, removed: Sighting) {
  overlap if running

  if await toasts.show_with_button("Removed {removed.species} at {removed.time}", "Undo") {
    await Server.logs.add(flight_id, removed) catch error {
      // This is the only copy that's left, so it stays until it's dismissed.
      herd = "{removed.size.with_commas()} {removed.species} at {removed.time}"
      verdict = if error.kind is :uncertain { "may not be" } else { "isn't" }
      toasts.show(
        "The herd of {herd} {verdict} back in your log. {error.message}",
        kind: :error,
        duration: 0s,
      )
    }
  }
}
