// Finds where the protection goes round in circles.
import ./alarms { Alarm }

// Several recoveries are a cycle once they've run in the same order twice over. A single one has to
// run three times, since trying each unit of a pair in turn is only reasonable.
const fewest_laps = 2
const fewest_repeats = 3

// `members` are positions in the list of runs, and `pattern` is what repeats.
pub data Cycle { pattern: List<Alarm>, members: List<Size> }

pub fn Cycle.laps(self) -> Int { @members.size / @pattern.size }

// The run with which it has repeated enough to be a cycle.
pub fn Cycle.confirmed_by(self) -> Size {
  @members[(if @pattern.size == 1 { fewest_repeats } else { fewest_laps * @pattern.size }) - 1]
}

pub fn Cycle.last(self) -> Size { @members[@members.size - 1] }

// `launched` has the alarm of each run, in order.
pub fn find_cycles(launched: [Alarm]) -> List<Cycle> {
  // What's flagged really does repeat, and often enough.
  claim every cycle in result { repeats(cycle, launched) }

  var cycles = List<Cycle>()
  var from: Size = 0
  while from < launched.size {
    invariant every cycle in cycles { repeats(cycle, launched) }

    if cycle_from(from, launched) is some(cycle) {
      // The next cycle may begin with this one's last run.
      from += cycle.members.size - 1
      cycles.push(cycle)
    } else {
      from += 1
    }
  }

  // A recovery can also keep coming back by itself, with others scattered between its runs.
  taken = cycles.flat_map(cycle => cycle.members)
  for alarm in Alarm.all {
    invariant every cycle in cycles { repeats(cycle, launched) }

    var members = List<Size>()
    for i, other in launched {
      invariant every member in members { member < i and launched[member] == alarm }
      invariant every later in 1..members.size { members[later] > members[later - 1] }

      if other == alarm and not taken.has(i) { members.push(i) }
    }

    if members.size >= fewest_repeats { cycles.push(Cycle { pattern: [alarm], members }) }
  }

  cycles.sorted_by(cycle => cycle.members[0])
}

spec fn repeats(cycle: Cycle, launched: [Alarm]) -> Bool {
  (period, members) = (cycle.pattern.size, cycle.members)
  period > 0
    and members.size >= (if period == 1 { 3 } else { 2 * period })
    and (every i, member in members {
      member < launched.size
        and launched.get(member)
          == if i < period { some(cycle.pattern[i]) } else { launched.get(members[i - period]) }
    })
    and every i in 1..members.size {
      if period == 1 { members[i] > members[i - 1] } else { members[i] == members[i - 1] + 1 }
    }
}

// The shortest pattern of several recoveries that starts here and repeats, as far as it goes.
fn cycle_from(from: Size, launched: [Alarm]) -> Cycle? {
  claim if result is some(cycle) { repeats(cycle, launched) }

  rest = launched[from..]
  for period in 2..=rest.size / fewest_laps {
    pattern = rest[..period]
    if pattern.all(alarm => alarm == pattern[0]) { continue }
    var length = period
    while length < rest.size and rest[length] == rest[length - period] { length += 1 }
    if length >= period * fewest_laps {
      return Cycle { pattern, members: List.filled_by(length, i => from + i) }
    }
  }

  none
}
