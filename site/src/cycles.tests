import ./cases { Case }
import ./flight { fly }
import ./flight_helpers { busy_script }
import ./script { Command, Second }

// Each letter is a run: b for the battery, h hot, c cold, t off target and s for the signal.
const letters = "bhcts"

fn cycles_in(word: Str) -> List<Text> {
  launched = word.bytes.map(letter => Alarm.all[letters.bytes.find(letter) else panic("no alarm")])
  find_cycles(launched).map(cycle => {
    pattern = cycle.pattern.map(alarm => "{Char(letters[Int(alarm)])}").join("")
    "{pattern} x{cycle.laps()} at {cycle.members.map(i => "{i}").join(",")}"
  })
}

test "a chain that doesn't repeat isn't a cycle" {
  for word in ["", "s", "ss", "tcsbh", "bcb", "tcsbtcs"] { expect cycles_in(word).is_empty() }
}

test "two recoveries that take turns are a cycle, with any part of a lap that follows" {
  expect cycles_in("tsbcbc") == ["bc x2 at 2,3,4,5"]
  expect cycles_in("bcbcbcbs") == ["bc x3 at 0,1,2,3,4,5,6"]
}

test "a longer pattern is found, even with a recovery twice in it" {
  expect cycles_in("bssbss") == ["bss x2 at 0,1,2,3,4,5"]
}

test "one recovery is a cycle on its third run, whatever comes between" {
  expect cycles_in("ssss") == ["s x4 at 0,1,2,3"]
  expect cycles_in("sbscs") == ["s x3 at 0,2,4"]
}

test "one cycle can give way to another" {
  expect cycles_in("ssstctcbhbh") == ["s x3 at 0,1,2", "tc x2 at 3,4,5,6", "bh x2 at 7,8,9,10"]
}

test "a run can end one cycle and begin the next, as in the long night" {
  expect cycles_in("bcbctctcbcb") == ["bc x2 at 0,1,2,3", "ct x2 at 3,4,5,6,7", "cb x2 at 7,8,9,10"]
}

test "a repeat within the last lap of a longer cycle isn't a second cycle" {
  expect cycles_in("tththtthth") == ["tthth x2 at 0,1,2,3,4,5,6,7,8,9"]
}

test "a cycle is flagged though it starts in the middle of the one before" {
  expect cycles_in("stcsstcstcsbcbcb")
    == ["stcs x2 at 0,1,2,3,4,5,6,7", "stc x2 at 4,5,6,7,8,9,10", "bc x2 at 11,12,13,14,15"]
}

test "a long pattern is flagged though it starts with a short one" {
  expect cycles_in("bcbctbcbct") == ["bcbct x2 at 0,1,2,3,4,5,6,7,8,9"]
}

test "every cycle really repeats, and no recovery runs three times unflagged" (
  launched: List<Alarm>,
) {
  cycles = find_cycles(launched)
  for cycle in cycles {
    expect cycle.laps() >= (if cycle.pattern.size == 1 { 3 } else { 2 })
    expect cycles.count(other => cycle.members.all(run => other.members.has(run))) == 1
    for i, member in cycle.members {
      expect launched[member] == cycle.pattern[i % cycle.pattern.size]
    }
  }

  for alarm in Alarm.all {
    if launched.count(other => other == alarm) >= 3 {
      expect cycles.any(cycle => cycle.pattern.has(alarm))
    }

    var unflagged = 0
    for i, other in launched {
      if other == alarm and not cycles.any(cycle => cycle.members.has(i)) { unflagged += 1 }
    }

    expect unflagged < 3
  }
}

// Tries every stretch of the runs, and finds one that repeats without being flagged in full.
fn missed_repeat(launched: [Alarm]) -> List<Alarm>? {
  flagged = find_cycles(launched).flat_map(cycle => cycle.members)
  for from in 0..launched.size {
    for period in 2..=(launched.size - from) / 2 {
      lap = launched[from..from + period]
      if lap != launched[from + period..from + 2 * period] or lap.all(it => it == lap[0]) {
        continue
      }

      for i in from..from + 2 * period {
        if not flagged.has(i) { return lap }
      }
    }
  }

  none
}

test "whenever several recoveries run in the same order twice over, they're flagged" (
  case: Case,
  commands: List<(Second, Command)>,
) {
  launched = fly(busy_script(case, commands)).runs.map(run => run.request.alarm)
  expect missed_repeat(launched) is none
}
