import ./cases
import ./equipment { Unit }
import ./flight { fly }
import ./script { Script }

fn causes_of(script: Script) -> List<Size?> { find_causes(fly(script)) }

test "the sensor swap sets off two recoveries, and the shorted spare heater two more" {
  expect causes_of(cases.script_of(:shutdown))[..5] == [none, 0, 0, 1, 1]
}

test "two unrelated faults aren't blamed on each other, however close they come" {
  var script = cases.script_of(:textbook)
  script.add(5, :inject(Unit { kind: :heater, side: :a }, :dead))
  expect fly(script).runs.map(run => (run.start, run.end))[..2] == [(16, 20), (20, 32)]
  expect causes_of(script)[..2] == [none, none]
}

test "a later fault isn't blamed on the recovery that brought its unit in" {
  var script = cases.script_of(:textbook)
  script.add(60, :inject(Unit { kind: :radio, side: :b }, :glitch))
  expect causes_of(script) == [none, none]
}

test "without its first recovery, the lost probe is back on target in three seconds" {
  flight = fly(cases.script_of(:shutdown))
  readings = readings_without(flight.runs[0], flight)
  expect readings[19..24].map(it => it.pointing) == [68, 75, 45, 15, 5]
  expect readings.size == flight.frames.size and readings[30..].all(it => it.bad().is_empty())
}
