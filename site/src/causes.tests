import ./alarms { Alarm }
import ./cases
import ./craft { Fault }
import ./equipment { Kind, Side, Unit }
import ./flight { fly }
import ./flight_helpers { busy_script }
import ./replay { replay }
import ./script { Command, Script, Second }

fn causes_of(script: Script) -> List<Size?> { find_causes(fly(script)) }

test "the sensor swap sets off two recoveries, and the shorted spare heater two more" {
  expect causes_of(cases.script_of(:shutdown))[..5] == [none, 0, 0, 1, 1]
}

// The number of the recovery that's blamed for each one, as the page shows it, or 0 for none.
fn culprits_in(script: Script) -> List<Int> { causes_of(script).map(cause => (cause else -1) + 1) }

test "the blame in each of the six cases" {
  expect cases.Case.all.map(case => culprits_in(cases.script_of(case))) == [
    [0, 1, 1, 2, 2, 5, 2, 7, 2, 9, 2, 9, 2, 11],
    [0],
    [0, 1, 1, 1, 1, 1, 1, 1, 1, 1, 1, 1],
    [0, 1, 0, 2, 3, 4, 5, 7, 5, 7, 5, 10, 11, 13, 11, 13, 11],
    [0, 0, 2, 2, 4, 4, 6, 6, 6, 8, 6],
    [],
  ]
}

test "a radio that an interruption leaves off is blamed on the interrupter, and not its victim" {
  script = busy_script(:blank, [(20, :run_by_hand(:no_signal)), (21, :run_by_hand(:too_hot))])
  expect fly(script).runs[3].request.alarm == :no_signal and culprits_in(script)[3] == 2
}

test "a heater swap that cuts a sensor swap short is blamed for all that follows" {
  script = busy_script(:blank, [
    (0, :inject(Unit { kind: :heater, side: :b }, :dead)),
    (10, :inject(Unit { kind: :sensor, side: :a }, :dead)),
  ])
  expect culprits_in(script) == [0, 1, 0] + List.filled(22, 2)
}

test "a recovery is blamed for a trip that it only brought forward" {
  var script = busy_script(:blank, [(20, :inject(Unit { kind: :heater, side: :a }, :dead))])
  expect fly(script).runs[0].request.at == 35
  script.add(10, :run_by_hand(:low_battery))
  expect fly(script).runs[1].request == Request { alarm: :too_cold, at: 27, origin: :trip(4) }
  expect culprits_in(script)[1] == 1
}

test "two unrelated faults aren't blamed on each other, however close they come" {
  var script = cases.script_of(:textbook)
  script.add(5, :inject(Unit { kind: :heater, side: :a }, :dead))
  expect fly(script).runs.map(run => (run.start, run.end))[..2] == [(16, 20), (20, 32)]
  expect causes_of(script)[..2] == [none, none]
}

test "a later fault isn't blamed on the recovery that brought its unit in" {
  var script = cases.script_of(:textbook)
  script.add(60, :inject(Unit { kind: :radio, side: :b }, :glitch))
  expect causes_of(script) == [none, none]
}

test "a radio that dies isn't blamed on a rescue that saved the battery two minutes before" {
  var script = Script()
  script.add(10, :inject(Unit { kind: :heater, side: :a }, :short))
  script.add(150, :inject(Unit { kind: :radio, side: :a }, :dead))
  expect fly(script).runs.map(run => run.request.alarm) == [:too_hot, :no_signal]
  expect causes_of(script) == [none, none]
}

test "shedding loads is still blamed for the cold, though the probe would have died without it" {
  // Run 6 sheds loads at 109, and the cold trips at 121.
  flight = fly(cases.script_of(:shutdown))
  expect shutdown_in(readings_without(6, flight)) == 120
  expect flight.runs[7].request.at == 121 and find_causes(flight)[7] == 6
}

test "without its first recovery, the lost probe is back on target in three seconds" {
  flight = fly(cases.script_of(:shutdown))
  readings = readings_without(0, flight)
  expect readings[19..24].map(it => it.pointing) == [68, 75, 45, 15, 5]
  expect readings.size == flight.frames.size and readings[30..].all(it => it.bad().is_empty())
}

test "a sweep runs its ten seconds in the experiment that leaves out its interrupter" {
  flight = fly(cases.script_of(:long_night))
  readings = readings_without(7, flight)
  expect flight.runs[7].start == 130 and readings[135].pointing == 397

  // The sweep began at 129, and the thrusters draw 6 a second.
  expect [139, 140].map(at => readings[at - 1].battery - readings[at].battery) == [12, 6]
}

test "an interrupted swap goes by the marks that reviewers have cleared in its experiment" {
  // Radio A is marked at 19. The second swap starts at 41, and is cut off before it chooses at 44.
  radio_a = Unit { kind: :radio, side: :a }
  for (cleared_at, signal) in [(41, 0), (43, 0), (44, 975)] {
    flight = fly(busy_script(:textbook, [
      (40, :run_by_hand(:no_signal)),
      (41, :run_by_hand(:too_cold)),
      (Second(cleared_at), :restore(radio_a)),
    ]))

    expect readings_without(2, flight)[48].signal == signal
  }
}

test "the experiments, and so the causes, match a replay from launch with fewer recoveries" (
  case: cases.Case,
  commands: List<(Second, Command)>,
) {
  flight = fly(busy_script(case, commands))
  var expected = List<Size?>.filled(flight.runs.size, none)
  for suspect in 0..flight.runs.size {
    hardware = replay(flight.script, flight.runs[..suspect], stops_at_shutdown: false)
    readings = hardware.map(craft => craft.readings)
    expect readings_without(suspect, flight) == readings[..flight.frames.size]

    for later in suspect + 1..flight.runs.size {
      request = flight.runs[later].request
      :trip(wait) = request.origin else continue
      counted = List.filled_by(wait, back => readings[request.at - back])
      if counted.any(it => not it.is_bad(request.alarm)) { expected[later] = suspect }
    }
  }

  expect find_causes(flight) == expected
}

// The script by which a reviewer would keep this recovery and the later ones from starting.
fn script_without(position: Size, flight: Flight) -> Script {
  earlier = flight.runs[..position].map(run => run.request)
  var script = Script.of(flight.script.entries.filter(entry => {
    :run_by_hand(alarm) = entry.command else return true
    earlier.has(Request { alarm, at: entry.at, origin: :by_hand })
  }))

  for alarm in Alarm.all {
    script.add(Second(flight.runs[position].start - 1), :set_enabled(alarm, false))
  }

  script
}

test "an experiment reads just as the real probe does, if reviewers let no more recoveries start" (
  case: cases.Case,
  commands: List<(Second, Command)>,
) {
  set_time_limit(2m)
  flight = fly(busy_script(case, commands))
  for position in 0..flight.runs.size {
    real = fly(script_without(position, flight))
    expect real.runs.map(it => it.request) == flight.runs[..position].map(it => it.request)
    seconds = min(real.frames.size, flight.frames.size)
    expect readings_without(position, flight)[..seconds]
      == real.frames[..seconds].map(frame => frame.craft.readings)
  }
}

// The alarm that losing both units of a pair is bound to raise, and the most seconds that it takes.
table doom_of(kind: Kind) -> (Alarm, Int) {
  :radio  => (:no_signal, 1)
  :sensor => (:off_target, 6)
  :heater => (:too_cold, 43)
}

test "whatever came before, no recovery is blamed for a trip that two dead units made certain" (
  first: Unit,
  fault: Fault,
  commands: List<(Second, Command)>,
  lost: Kind,
  lost_at: Second,
) {
  var script = Script()
  script.add(0, :inject(first, fault))
  for (at, command) in commands {
    if at < lost_at { script.add(at, command) }
  }

  for side in Side.all {
    script.add(lost_at, :inject(Unit { kind: lost, side }, :dead))
  }

  (alarm, delay) = doom_of(lost)
  flight = fly(script)
  for i, cause in find_causes(flight) {
    request = flight.runs[i].request
    :trip(wait) = request.origin else {
      expect cause is none
      continue
    }

    is_certain = request.alarm == alarm and request.at - wait + 1 >= lost_at + delay
    expect not is_certain or cause is none
  }
}
