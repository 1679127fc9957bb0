// The script as a table, from which any line can be removed.
import fields
import icons { Icon }
import extra/data_table
import ./console
import ./wording { clock }

data Row { position: Size, time: Text, event: Text }
Row is fields.Fields

live rows = List.filled_by(console.lines.size, position => {
  line = console.lines[position]
  event = wording.of_command(line.entry.command) + wording.of_note(line.note)
  Row { position, time: clock(line.entry.at), event }
})

pub view ScriptLog() {
  live columns = [
    data_table.column("time", "Time", sortable: false, width: 72),
    data_table.column("event", "Event", sortable: false, cell_class: "wrap"),
    data_table.actions_column("Remove"),
  ]
  live table = data_table.table(@rows, row => "{row.position}", @columns, is_paged: false)

  <section class="panel">
    <h2>"Script " <small>"Every fault and change in this flight"</small></h2>
    <data_table.Table
      table={@table}
      label="Script"
      empty="Nothing has been done to this probe yet."
      cards={false}
      class="script"
    >
      view cell(row, field) {
        if field == "actions" {
          <button
            class="ghost icon small"
            aria-label="Remove {row.time} {row.event}"
            on.click={console.remove_entry(row.position)}
          >
            <Icon name={icons.x}/>
          </button>
        } else {
          {@table.cell_text(row, field)}
        }
      }
    </data_table.Table>
  </section>
}
