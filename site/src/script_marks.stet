// The script as marks along the top of the timeline, with one for each second that has any lines.
import icons { Icon }
import ./console
import ./notes { Line }
import ./plot
import ./script { Second }
import ./wording { clock }

pub view ScriptMarks() {
  for second in Set.of(console.lines.map(line => line.entry.at)) { <Mark second={second}/> }
}

// Only a line by hand keeps its note, since its mark would otherwise say that the recovery was run.
fn words_for(line: Line) -> Text {
  note = if line.entry.command is :run_by_hand(_) { line.note } else { none }
  wording.of_command(line.entry.command) + wording.of_note(note)
}

view Mark(second: Second) {
  live lines = console.lines.filter(line => line.entry.at == second)
  live is_trouble = @lines.any(line => line.entry.command is :inject(_, _) | :enter(_))
  live summary = "{clock(second)} {@lines.map(words_for).join(", ")}"

  <button
    class="plain mark"
    class.trouble={@is_trouble}
    style.left="{plot.across(second)}%"
    aria-label={@summary}
    data-tip={@summary}
    on.click={console.go_to(second)}
  >
    <Icon name={if @is_trouble { icons.zap } else { icons.wrench }}/>
  </button>
}
