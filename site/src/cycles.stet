// Finds where the protection goes round in circles.
import ./alarms { Alarm }

// Several recoveries are a cycle once they've run in the same order twice over. A single one has to
// run three times, since trying each unit of a pair in turn is only reasonable.
const fewest_laps = 2
const fewest_repeats = 3

// `members` are positions in the list of runs, and `pattern` is what repeats.
pub data Cycle { pattern: List<Alarm>, members: List<Size> }

pub fn Cycle.laps(self) -> Int { @members.size / @pattern.size }

// The run with which it has repeated enough to be a cycle.
pub fn Cycle.confirmed_by(self) -> Size {
  @members[(if @pattern.size == 1 { fewest_repeats } else { fewest_laps * @pattern.size }) - 1]
}

pub fn Cycle.last(self) -> Size { @members[@members.size - 1] }

// `launched` has the alarm of each run, in order.
pub fn find_cycles(launched: [Alarm]) -> List<Cycle> {
  var cycles = List<Cycle>()
  var from: Size = 0
  while from < launched.size {
    if cycle_from(from, launched) is some(cycle) {
      // The next cycle may begin with this one's last run.
      from += cycle.members.size - 1
      cycles.push(cycle)
    } else {
      from += 1
    }
  }

  // A recovery can also keep coming back by itself, with others scattered between its runs.
  taken = cycles.flat_map(cycle => cycle.members)
  for alarm in Alarm.all {
    var members = List<Size>()
    for i, other in launched {
      if other == alarm and not taken.has(i) { members.push(i) }
    }

    if members.size >= fewest_repeats { cycles.push(Cycle { pattern: [alarm], members }) }
  }

  cycles.sorted_by(cycle => cycle.members[0])
}

// The shortest pattern of several recoveries that starts here and repeats, as far as it goes.
fn cycle_from(from: Size, launched: [Alarm]) -> Cycle? {
  rest = launched[from..]
  for period in 2..=rest.size / fewest_laps {
    pattern = rest[..period]
    if pattern.all(alarm => alarm == pattern[0]) { continue }
    var length = period
    while length < rest.size and rest[length] == rest[length - period] { length += 1 }
    if length >= period * fewest_laps {
      return Cycle { pattern, members: List.filled_by(length, i => from + i) }
    }
  }

  none
}
