// The trials as a table, with a row for what strikes and a column for what's hidden.
import fields
import page
import extra/data_table
import widgets/list_keys
import ./console
import ./signs { Sign }
import ./trials { Square, all_trials }
import ./wording

data Line { row: Size, trouble: Text }
Line is fields.Fields

const table_lines: List<Line> = List.filled_by(trials.rows.size, row => {
  Line { row, trouble: wording.of_trouble(trials.rows[row]) }
})

// The grid is one stop for Tab, which goes to the square that last had the focus.
var tab_stop: Size = 0

// The square that an arrow key leads to. Home and End keep to the row.
fn neighbor(position: Size, key: Str) -> Size? {
  (height, width) = (trials.rows.size, trials.columns.size)
  (row, column) = (position / width, position % width)
  if list_keys.move_for(key, :row) is some(move) {
    return row * width + (try list_keys.item_after(move, column, width, :stop, _ => true))
  }

  move = try list_keys.move_for(key, :column)
  (try list_keys.item_after(move, row, height, :stop, _ => true)) * width + column
}

// A scroll hides the tooltip, so any scrolling has to be over before the square gets the focus.
action focus_square(position: Size) {
  restart if running

  (_, window_height) = Window.size()
  box = page.rect("#trial-{position}") else return
  if box.y < 0.0 or box.y + box.height > F64(window_height) {
    Window.scroll_into_view("trial-{position}")
    for _ in 0..2 { _ = await Window.next_frame() }
  }

  Window.focus("trial-{position}")
}

// `squares` is none while the trials are being flown.
pub view TrialGrid(squares: List<Square>?) {
  live spares = trials.columns.map(wording.of_hidden)
  live columns = [data_table.column("trouble", "What strikes", sortable: false)]
    + @spares.map(spare => data_table.column(spare, spare, sortable: false, has_data: false))
  live table = data_table.table(table_lines, line => line.trouble, @columns)

  <data_table.Table
    table={@table}
    label="Trials"
    cards={false}
    class="trial-grid"
    aria-busy={squares is none}
    tabindex="-1"
  >
    view header(_, column) {
      <th scope="col"><span class="heading">{column.label}</span></th>
    }
    view cell(line, field) {
      if @spares.find(field) is some(column) {
        position = line.row * @spares.size + column
        <TrialSquare position={position} square={squares.map(all => all[position])}/>
      } else {
        {line.trouble}
      }
    }
  </data_table.Table>
}

view TrialSquare(position: Size, square: Square?) {
  live summary =
    square.map(wording.of_square) else "{wording.of_trial(all_trials[position])}: Still being flown"

  <button
    id="trial-{position}"
    class="plain trial"
    class.better={square is some(it) and it.is_better()}
    class.worse={square is some(it) and it.is_worse()}
    aria-label={@summary}
    data-tip={@summary}
    tabindex={if position == @tab_stop { 0 } else { -1 }}
    on.focus={@tab_stop = position}
    on.keydown={
      next = neighbor(position, event.key) else return
      event.prevent_default()
      focus_square(next)
    }
    on.click={console.open_trial(all_trials[position])}
  >
    if square is some(flown) { <Sign outcome={flown.ending}/> }
  </button>
}
