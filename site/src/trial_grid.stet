// The trials as a table, with a row for what strikes and a column for what's hidden.
import fields
import extra/data_table
import ./signs { Sign }
import ./trials { Square, all_trials }
import ./wording

data Line { row: Size, trouble: Text }
Line is fields.Fields

const lines: List<Line> = List.filled_by(trials.rows.size, row => {
  Line { row, trouble: wording.of_trouble(trials.rows[row]) }
})

// `squares` is none while the trials are being flown.
pub view TrialGrid(squares: List<Square>?) {
  live spares = trials.columns.map(wording.of_hidden)
  live columns = [data_table.column("trouble", "What strikes", sortable: false)]
    + @spares.map(spare => data_table.column(spare, spare, sortable: false, has_data: false))
  live table = data_table.table(lines, line => line.trouble, @columns)

  <data_table.Table
    table={@table}
    label="Trials"
    cards={false}
    class="trial-grid"
    aria-busy={squares is none}
  >
    view header(_, column) {
      <th scope="col"><span class="heading">{column.label}</span></th>
    }
    view cell(line, field) {
      if @spares.find(field) is some(column) {
        position = line.row * @spares.size + column
        <TrialSquare position={position} square={squares.map(all => all[position])}/>
      } else {
        {line.trouble}
      }
    }
  </data_table.Table>
}

view TrialSquare(position: Size, square: Square?) {
  live summary =
    square.map(wording.of_square) else "{wording.of_trial(all_trials[position])}: Still being flown"

  <button
    class="plain trial"
    class.better={square is some(it) and it.is_better()}
    class.worse={square is some(it) and it.is_worse()}
    aria-label={@summary}
    data-tip={@summary}
  >
    if square is some(flown) { <Sign outcome={flown.ending}/> }
  </button>
}
