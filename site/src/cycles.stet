// Finds where the protection goes round in circles.
import ./alarms { Alarm }

// Several recoveries are a cycle once they've run in the same order twice over. A single one has to
// run three times, since trying each unit of a pair in turn is only reasonable.
const fewest_laps = 2
const fewest_repeats = 3

// `members` are positions in the list of runs, and `pattern` is what repeats.
pub data Cycle { pattern: List<Alarm>, members: List<Size> }

pub fn Cycle.laps(self) -> Int { @members.size / @pattern.size }

// The run with which it has repeated enough to be a cycle.
pub fn Cycle.confirmed_by(self) -> Size {
  @members[(if @pattern.size == 1 { fewest_repeats } else { fewest_laps * @pattern.size }) - 1]
}

pub fn Cycle.last(self) -> Size { @members[@members.size - 1] }

// `launched` has the alarm of each run, in order.
pub fn find_cycles(launched: [Alarm]) -> List<Cycle> {
  // What's flagged really does repeat, and often enough.
  claim every cycle in result { repeats(cycle, launched) }

  // Wherever several recoveries run in the same order twice over, one cycle takes in both laps.
  claim flags_all_before(launched.size, result, launched)

  var cycles = List<Cycle>()
  for from in 0..launched.size {
    invariant every cycle in cycles {
      repeats(cycle, launched) and cycle.pattern.size > 1 and cycle.members[0] < from
    }

    // No repeat that starts before here has been missed.
    invariant flags_all_before(from, cycles, launched)

    // Cycles may overlap, but a repeat that's wholly inside one isn't another.
    cycle = cycle_from(from, launched) else continue
    if cycles.last() is some(previous) and cycle.last() <= previous.last() { continue }
    cycles.push(cycle)
  }

  // A recovery can also keep coming back by itself, with others scattered between its runs.
  taken = cycles.flat_map(cycle => cycle.members)
  for alarm in Alarm.all {
    // The cycles of one recovery repeat too.
    invariant every cycle in cycles { repeats(cycle, launched) }

    var members = List<Size>()
    for i, other in launched {
      invariant every member in members { member < i and launched[member] == alarm }
      invariant every later in 1..members.size { members[later] > members[later - 1] }

      if other == alarm and not taken.has(i) { members.push(i) }
    }

    if members.size >= fewest_repeats { cycles.push(Cycle { pattern: [alarm], members }) }
  }

  cycles.sorted_by(cycle => cycle.members[0])
}

spec fn repeats(cycle: Cycle, launched: [Alarm]) -> Bool {
  (period, members) = (cycle.pattern.size, cycle.members)
  period > 0
    and members.size >= (if period == 1 { 3 } else { 2 * period })
    and (every i, member in members {
      member < launched.size
        and launched.get(member)
          == if i < period { some(cycle.pattern[i]) } else { launched.get(members[i - period]) }
    })
    and every i in 1..members.size {
      if period == 1 { members[i] > members[i - 1] } else { members[i] == members[i - 1] + 1 }
    }
}

spec fn runs_twice(launched: [Alarm], from: Int, period: Int) -> Bool {
  0 <= from
    and 2 <= period
    and from + 2 * period <= launched.size
    and (every i in from + period..from + 2 * period { launched[i] == launched[i - period] })
    and any i in from..from + period { launched[i] != launched[from] }
}

spec fn Cycle.spans(self, from: Int, to: Int) -> Bool {
  @pattern.size > 1
    and @members.size > 0
    and @members[0] <= from
    and to <= @members[@members.size - 1] + 1
}

// Whether each repeat that starts before `limit` is inside one of the cycles.
spec fn flags_all_before(limit: Int, cycles: [Cycle], launched: [Alarm]) -> Bool {
  every from in 0..limit {
    every period in 2..launched.size {
      if runs_twice(launched, from, period) {
        any cycle in cycles { cycle.spans(from, from + 2 * period) }
      }
    }
  }
}

// The pattern of several recoveries that starts here and goes on repeating for longest. Of two that
// go equally far, it's the shorter.
fn cycle_from(from: Size, launched: [Alarm]) -> Cycle? {
  claim if result is some(cycle) {
    repeats(cycle, launched) and cycle.pattern.size > 1 and cycle.members[0] == from
  }

  claim every period in 2..launched.size {
    if runs_twice(launched, from, period) {
      result is some(cycle) and cycle.spans(from, from + 2 * period)
    }
  }

  rest = launched[from..]
  var longest: Cycle? = none
  for period in 2..rest.size / fewest_laps + 1 {
    invariant if longest is some(cycle) {
      repeats(cycle, launched)
        and cycle.pattern.size > 1
        and cycle.members[0] == from
        and cycle.last() + 1 == from + cycle.members.size
    }

    invariant every shorter in 2..period {
      if runs_twice(launched, from, shorter) {
        longest is some(cycle) and cycle.spans(from, from + 2 * shorter)
      }
    }

    pattern = rest[..period]
    if pattern.all(alarm => alarm == pattern[0]) { continue }
    var length = period
    while length < rest.size and rest[length] == rest[length - period] { length += 1 }
    if length >= period * fewest_laps and length > (longest?.members.size else 0) {
      longest = Cycle { pattern, members: List.filled_by(length, i => from + i) }
    }
  }

  longest
}
