// Finds the lines of the script that came to nothing in their flight, and why.
import ./flight { Flight }
import ./script { Entry }
import ./sequencer { Request }

pub type Note = after_shutdown | already_dead | no_turn

pub data Line { entry: Entry, note: Note? }

// The flight's script, with each line's note.
pub fn lines_of(flight: Flight) -> List<Line> {
  claim result.size == flight.script.entries.size
  claim every position, entry in flight.script.entries {
    result[position].entry == entry and result[position].note == note_on(position, flight)
  }

  List.filled_by(flight.script.entries.size, position => {
    Line { entry: flight.script.entries[position], note: note_on(position, flight) }
  })
}

fn note_on(position: Size, flight: Flight) -> Note? {
  require position < flight.script.entries.size
  spec line = flight.script.entries[position]

  // A line by hand has either its recovery or a note, and never both.
  claim if line.command is :run_by_hand(alarm) {
    (result is none) == any run in flight.runs {
      run.request == Request { alarm, at: line.at, origin: :by_hand }
    }
  }

  claim if result == Note.no_turn { line.command is :run_by_hand(_) }
  claim (result == Note.after_shutdown) == not flight.has_power_at(line.at)
  claim (result == Note.already_dead)
    == (flight.has_power_at(line.at) and flight.script.finds_unit_dead(position))

  entry = flight.script.entries[position]
  if not flight.has_power_at(entry.at) { return :after_shutdown }
  if flight.script.finds_unit_dead(position) { return :already_dead }
  :run_by_hand(alarm) = entry.command else return none
  fate = flight.fate_of(Request { alarm, at: entry.at, origin: :by_hand })
  if fate?.run is none { :no_turn } else { none }
}
