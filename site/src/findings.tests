import ./cases { script_of }
import ./causes { find_causes }
import ./equipment { Side }
import ./flight { fly }
import ./flight_helpers { busy_script, trips_shown_by }
import ./monitor { Wait }
import ./script { Command, Entry, Second }

const radio_a = Unit { kind: :radio, side: :a }

fn verdicts(script: Script) -> List<(Text, Int, Bool)> {
  retirements(fly(script)).map(it => (it.unit.label(), it.at, it.was_healthy()))
}

test "each interruption has its victim, the run that took over, and the second" {
  found = interruptions(fly(script_of(:shutdown))).map(it => (it.victim, it.interrupter, it.at))
  expect found == [(0, 1, 35), (2, 3, 56), (5, 6, 109), (7, 8, 141), (9, 10, 169), (11, 12, 197)]
}

test "the lost probe ends up swapping its heater and shedding loads by turns" {
  expect cycles(fly(script_of(:shutdown))).map(it => (it.pattern, it.laps()))
    == [([:too_cold, :low_battery], 4)]
}

test "a dead unit is rightly given up" {
  expect verdicts(script_of(:textbook)) == [("Radio A", 19, false)]
}

test "a unit is healthy if it had only a glitch, or nothing wrong at all" {
  var script = Script()
  script.add(10, :inject(radio_a, :glitch))
  expect retirements(fly(script)).map(it => (it.fault, it.was_healthy())) == [(:glitch, true)]
  expect verdicts(script_of(:last_radio)) == [("Radio A", 24, true)]
}

test "what happens to a unit after it's marked doesn't change the verdict" {
  var broken_later = script_of(:last_radio), mended_later = script_of(:textbook)
  broken_later.add(24, :inject(radio_a, :dead))
  mended_later.add(19, :repair(radio_a))
  expect verdicts(broken_later) == [("Radio A", 24, true)]
  expect verdicts(mended_later) == [("Radio A", 19, false)]
}

test "a restored unit stays on the list, and frees the probe to give up the dead one" {
  var script = script_of(:last_radio)
  script.add(50, :restore(radio_a))
  expect retirements(fly(script)).map(it => it.restored_at) == [50, none]
  expect verdicts(script) == [("Radio A", 24, true), ("Radio B", 62, false)]
  expect outcome(fly(script)) == :wasteful(1)
}

test "each case ends as its briefing says" {
  expect cases.Case.all.map(case => outcome(fly(script_of(case))))
    == [:shut_down(225), :sound, :unsettled, :unsettled, :shut_down(186), :sound]
}

test "a probe has settled only if its whole last minute is good" {
  // Noise spoils the 15 readings after it starts, and the last minute begins at 181.
  for (start, expected) in [(165, Outcome.sound), (166, Outcome.unsettled)] {
    var script = Script()
    script.add(0, :set_enabled(:no_signal, false))
    script.add(start, :enter(:noise))
    expect outcome(fly(script)) == expected
  }
}

test "only the four minutes are judged, though the battery is draining fast at the end" {
  flight = fly(busy_script(:blank, [(215, :inject(Unit { kind: :sensor, side: :a }, :short))]))
  expect flight.frames[239..].map(it => it.craft.readings.battery) == [448, 425]
  expect outcome(flight) == :sound
}

// Reads the script backward from the marking, and never looks at the flight.
fn fault_in(script: Script, unit: Unit, second: Int) -> Fault? {
  var found: Fault? = none
  for _, entry in reverse script.entries {
    if entry.at >= second { continue }
    match entry.command {
      :repair(target) if target == unit => break
      :inject(target, :dead) if target == unit => return :dead
      :inject(target, :short) if target == unit => found = :short
      :inject(target, :glitch) if target == unit and second - entry.at <= 10 =>
        found = found else :glitch
      else => {}
    }
  }

  found
}

test "each verdict is what the script had done to that unit, and the ending counts the healthy" (
  case: cases.Case,
  commands: List<(Second, Command)>,
) {
  script = busy_script(case, commands)
  flight = fly(script)
  var healthy = Set<Unit>()
  for retirement in retirements(flight) {
    fault = fault_in(script, retirement.unit, retirement.at)
    expect retirement.fault == fault
    if fault is none | some(:glitch) { _ = healthy.add(retirement.unit) }
  }

  match outcome(flight) {
    :sound => expect healthy.size == 0
    :wasteful(units) => expect units == healthy.size and units > 0
    :shut_down(at) => expect flight.frames[at].craft.readings.battery == 0
    :unsettled => expect flight.frames[181..].any(it => it.craft.readings.bad().size > 0)
  }
}

test "faults that are given to a dead unit change nothing, before its repair or after" (
  case: cases.Case,
  commands: List<(Second, Command)>,
  unit: Unit,
  killed_at: Second,
  repaired_at: Second,
  faults: List<(Second, Fault)>,
) {
  (from, until) = (min(killed_at, repaired_at), max(killed_at, repaired_at))
  others = busy_script(case, commands).entries.filter(it => it.command != Command.repair(unit))
  kill = Entry { at: from, command: :inject(unit, :dead) }
  repair = Entry { at: until, command: :repair(unit) }
  meanwhile =
    faults.map(((at, fault)) => Entry { at: at.clamp(from, until), command: :inject(unit, fault) })

  plain = fly(Script.of(others + [kill, repair]))
  pestered = fly(Script.of(others + [kill] + meanwhile + [repair]))
  expect pestered.frames == plain.frames and pestered.runs == plain.runs
  expect retirements(pestered) == retirements(plain) and find_causes(pestered) == find_causes(plain)
}

test "a glitch counts in a verdict up to the last reading that it spoils" {
  // The radio is marked three seconds after its monitor trips.
  for (wait, at, fault) in [(7, 20, some(Fault.glitch)), (8, 21, none)] {
    var script = Script()
    script.add(0, :set_wait(:no_signal, Wait(wait)))
    script.add(10, :inject(radio_a, :glitch))
    expect retirements(fly(script)).map(it => (it.at, it.fault)) == [(at, fault)]
  }
}

test "a mark that's cleared in the second that it's made is still listed" {
  var script = script_of(:last_radio)
  script.add(24, :restore(radio_a))
  first = retirements(fly(script))[0]
  expect first.unit == radio_a and first.at == 24 and first.restored_at == 24
}

test "a unit that's abandoned twice is listed twice, and counts once in the ending" {
  var script = Script()
  for (at, side) in [(10, Side.a), (50, Side.b), (90, Side.a)] {
    unit = Unit { kind: :radio, side }
    script.add(Second(at), :inject(unit, :glitch))
    script.add(Second(at + 30), :restore(unit))
  }

  expect verdicts(script) == [("Radio A", 19, true), ("Radio B", 59, true), ("Radio A", 99, true)]
  expect outcome(fly(script)) == :wasteful(2)
}

// Scripts that differ from this one only from the playhead on. One has its later lines removed,
// one has every monitor switched off, and one has these commands added.
fn other_futures(script: Script, playhead: Second, later: [(Second, Command)]) -> List<Script> {
  var silenced = script, added_to = script
  for alarm in Alarm.all { silenced.add(playhead, :set_enabled(alarm, false)) }
  for (at, command) in later { added_to.add(max(at, playhead), command) }
  [Script.of(script.entries.filter(it => it.at < playhead)), silenced, added_to]
}

test "nothing that's done at the playhead or later changes the tallies there" (
  case: cases.Case,
  commands: List<(Second, Command)>,
  later: List<(Second, Command)>,
) {
  set_time_limit(2m)
  flight = fly(busy_script(case, commands))
  for run in flight.runs {
    playhead = Second(run.start)
    for changed in other_futures(flight.script, playhead, later) {
      expect tally_at(playhead, fly(changed)) == tally_at(playhead, flight)
    }
  }
}

test "nothing that's done at the playhead or later changes which trips are shown up to it" (
  case: cases.Case,
  commands: List<(Second, Command)>,
  later: List<(Second, Command)>,
) {
  set_time_limit(2m)
  flight = fly(busy_script(case, commands))
  for trip in trips_shown_by(flight.last_second(), flight) {
    playhead = Second(trip.at)
    for changed in other_futures(flight.script, playhead, later) {
      expect trips_shown_by(playhead, fly(changed)) == trips_shown_by(playhead, flight)
    }
  }
}
