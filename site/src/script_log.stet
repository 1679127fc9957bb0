// The script, as a table to edit and as marks along the top of the timeline.
import fields
import icons { Icon }
import extra/data_table
import ./console
import ./notes
import ./plot
import ./script { Entry, Second }
import ./wording { clock }

data Line { position: Size, time: Text, event: Text }
Line is fields.Fields

live lines = List.filled_by(console.script.entries.size, position => {
  entry = console.script.entries[position]
  note = wording.of_note(notes.note_on(position, console.flight))
  Line { position, time: clock(entry.at), event: wording.of_command(entry.command) + note }
})

pub view ScriptLog() {
  live columns = [
    data_table.column("time", "Time", sortable: false, width: 72),
    data_table.column("event", "Event", sortable: false, cell_class: "wrap"),
    data_table.actions_column("Remove"),
  ]
  live table = data_table.table(@lines, line => "{line.position}", @columns, is_paged: false)

  <section class="panel">
    <h2>"Script " <small>"Every fault and change in this flight"</small></h2>
    <data_table.Table
      table={@table}
      label="Script"
      empty="Nothing has been done to this probe yet."
      cards={false}
      class="script"
    >
      view cell(line, field) {
        if field == "actions" {
          <button
            class="ghost icon small"
            aria-label="Remove {line.time} {line.event}"
            on.click={console.remove_entry(line.position)}
          >
            <Icon name={icons.x}/>
          </button>
        } else {
          {@table.cell_text(line, field)}
        }
      }
    </data_table.Table>
  </section>
}

// There's one mark for each second that has any commands.
pub view ScriptMarks() {
  for second in Set.of(console.script.entries.map(entry => entry.at)) {
    <Mark second={second}/>
  }
}

fn entry_of(line: Line) -> Entry { console.script.entries[line.position] }

// A line by hand keeps its note, or its mark would say that the recovery was run.
fn words_for_mark(line: Line) -> Text {
  command = entry_of(line).command
  if command is :run_by_hand(_) { line.event } else { wording.of_command(command) }
}

view Mark(second: Second) {
  live own_lines = @lines.filter(line => entry_of(line).at == second)
  live is_trouble = @own_lines.any(line => entry_of(line).command is :inject(_, _) | :enter(_))
  live summary = "{clock(second)} {@own_lines.map(words_for_mark).join(", ")}"

  <button
    class="plain mark"
    class.trouble={@is_trouble}
    style.left="{plot.across(second)}%"
    aria-label={@summary}
    data-tip={@summary}
    on.click={console.go_to(second)}
  >
    <Icon name={if @is_trouble { icons.zap } else { icons.wrench }}/>
  </button>
}
