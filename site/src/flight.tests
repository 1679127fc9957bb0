import ./alarms { steps_of }
import ./cases
import ./flight_helpers { busy_script, trips_shown_by }
import ./replay { replay }
import ./script { Entry }

fn runs_of(flight: Flight) -> List<Text> {
  flight.runs.map(run => "{run.request.alarm.name} {run.start}-{run.end}")
}

test "with nothing wrong, nothing trips" {
  flight = fly(Script())
  expect flight.runs.is_empty() and flight.last_second() == 240 and not flight.ends_in_shutdown()
}

test "a radio that dies at 10 gives bad readings from 11, and the sixth trips the monitor" {
  flight = fly(cases.script_of(:textbook))
  expect runs_of(flight) == ["no_signal 16-30"]
  expect flight.frames[15].monitor(:no_signal).count == 5
  expect flight.running_at(15) is none
    and flight.running_at(29) == 0
    and flight.running_at(30) is none
  expect flight.frames[23].craft.readings.bad().is_empty()
}

test "the shutdown starts from one glitch, and doesn't happen with the protection off" {
  var script = cases.script_of(:shutdown)
  flight = fly(script)
  expect runs_of(flight)[..3] == ["off_target 19-35", "too_cold 35-47", "no_signal 47-56"]
  expect flight.ends_in_shutdown() and flight.last_second() == 225

  for alarm in Alarm.all { script.add(0, :set_enabled(alarm, false)) }
  expect not fly(script).ends_in_shutdown()
}

test "an interruption stops a sweep that has only one second left" {
  flight = fly(cases.script_of(:too_patient))
  expect runs_of(flight)[5] == "off_target 115-129"
  expect flight.frames[128].craft.is_sweeping() and not flight.frames[129].craft.is_sweeping()
  expect flight.frames[130].craft.readings.battery == 263
  expect flight.ends_in_shutdown() and flight.last_second() == 186
}

test "a command never changes the past" (
  case: cases.Case,
  commands: List<(Second, Command)>,
  at: Second,
  command: Command,
) {
  var script = busy_script(case, commands)
  before = fly(script)
  script.add(at, command)
  after = fly(script)
  seen = min(at, before.last_second())
  expect after.frames[..seen] == before.frames[..seen]
  expect after.frames[seen].craft.readings == before.frames[seen].craft.readings
  expect after.frames[seen].deed == before.frames[seen].deed
}

// This looks back over the frames for each second, and keeps no count of its own.
fn should_trip(flight: Flight, script: Script, alarm: Alarm, second: Second) -> Bool {
  if second == 0 { return false }
  first = second - script.setting_at(second - 1, alarm).wait + 1
  if first < 1 { return false }
  for earlier in first..=second {
    before = flight.frames[earlier - 1]
    is_counted = flight.frames[earlier].craft.readings.is_bad(alarm)
      and script.setting_at(earlier - 1, alarm).is_enabled
      and not before.waiting.any(request => request.alarm == alarm)
      and not flight.runs.any(
        run => run.request.alarm == alarm
          and run.start < earlier <= run.end
          and earlier < run.start + alarm.length
      )
    if not is_counted { return false }
  }

  true
}

test "a monitor trips at just the seconds that its setting and its readings call for" (
  case: cases.Case,
  commands: List<(Second, Command)>,
) {
  script = busy_script(case, commands)
  flight = fly(script)
  trips = trips_shown_by(flight_seconds, flight)
  for second in 0..flight.last_second() {
    for alarm in Alarm.all {
      setting = script.setting_at(second, alarm)
      expect flight.frames[second].monitor(alarm).setting == setting

      dots = trips.count(it => it.alarm == alarm and it.at == second)
      expect dots == if should_trip(flight, script, alarm, second) { 1 } else { 0 }
    }
  }
}

test "a unit that's marked failed never has power" (
  case: cases.Case,
  commands: List<(Second, Command)>,
) {
  for frame in fly(busy_script(case, commands)).frames {
    for kind in Kind.all {
      for unit in [Unit { kind, side: :a }, Unit { kind, side: :b }] {
        expect not (frame.is_marked(unit) and frame.craft.is_powered(unit))
      }
    }
  }
}

test "the script and the list of recoveries account for all that happens to the hardware" (
  case: cases.Case,
  commands: List<(Second, Command)>,
) {
  flight = fly(busy_script(case, commands))
  expect flight.frames.map(frame => frame.craft) == replay(flight.script, flight.runs)
}

test "the thrusters fire for a sweep's ten seconds, but only while its recovery has the probe" (
  case: cases.Case,
  commands: List<(Second, Command)>,
) {
  flight = fly(busy_script(case, commands))
  for second in 0..flight.last_second() {
    is_wanted = flight.runs.any(
      run => second < run.end
        and steps_of(run.request.alarm)
          .any(step => step.action == :sweep and 0 <= second - run.start - step.at < 10)
    )
    expect flight.frames[second].craft.is_sweeping() == is_wanted
  }
}

test "a request is queued only behind its equal or better, until it starts or its trip is dropped" (
  case: cases.Case,
  commands: List<(Second, Command)>,
) {
  flight = fly(busy_script(case, commands))
  for second in 0..flight.last_second() {
    for request in flight.frames[second].waiting {
      // A command comes at the end of its second, so one that was just given hasn't been held up.
      if not (request.is_by_hand() and request.at == second) {
        running = flight.running_at(second) else panic("a request is queued on an idle probe")
        expect flight.runs[running].request.alarm.priority >= request.alarm.priority
      }

      next = flight.frames[second + 1]
      starts = flight.runs.any(run => run.request == request and run.start == second + 1)
      is_disabled = not next.craft.is_shut_down() and flight.script.entries.has(Entry {
        at: second + 1,
        command: :set_enabled(request.alarm, false),
      })

      expect next.waiting.has(request) == not (starts or (is_disabled and not request.is_by_hand()))
    }
  }
}

fn by_hand(case: cases.Case, presses: [(Second, Alarm)]) -> Script {
  busy_script(case, presses.map(((at, alarm)) => (at, Command.run_by_hand(alarm))))
}

test "a recovery by hand starts the next second, even the last, and interrupts a lower priority" {
  expect runs_of(fly(by_hand(:blank, [(0, :no_signal), (239, :too_hot)])))
    == ["no_signal 1-15", "too_hot 240-258"]
  expect runs_of(fly(by_hand(:textbook, [(17, :too_cold)])))[..2]
    == ["no_signal 16-18", "too_cold 18-30"]
}

test "a recovery by hand waits for its equal or better, and for its own earlier run" {
  // Cooling down sets off “Too cold”, which also goes ahead of the radio.
  expect runs_of(fly(by_hand(:blank, [(10, :too_cold), (12, :no_signal), (14, :too_hot)])))
    == ["too_cold 11-23", "too_hot 23-41", "too_cold 41-53", "no_signal 53-67"]
  expect runs_of(fly(by_hand(:textbook, [(20, :no_signal)])))
    == ["no_signal 16-30", "no_signal 30-44"]
}

test "a monitor that was about to trip doesn't, once its recovery is asked for" {
  expect fly(by_hand(:textbook, [(15, :no_signal)])).runs.map(run => run.request)
    == [Request { alarm: :no_signal, at: 15, origin: :by_hand }]
}

test "switching a monitor off doesn't drop a request by hand" {
  var script = by_hand(:blank, [(10, :too_cold), (12, :no_signal)])
  script.add(each(12, 15), :set_enabled(:no_signal, false))
  expect runs_of(fly(script)) == ["too_cold 11-23", "no_signal 23-37"]
}

test "a link that asks twice in one second gets one recovery" {
  line = Entry { at: 10, command: :run_by_hand(:no_signal) }
  expect runs_of(fly(Script.of([line, line]))) == ["no_signal 11-25"]
}

test "each line that asks for a recovery is answered once or still queued, and clears the count" (
  case: cases.Case,
  commands: List<(Second, Command)>,
  presses: List<(Second, Alarm)>,
) {
  var script = busy_script(case, commands)
  for (at, alarm) in presses { script.add(at, :run_by_hand(alarm)) }
  flight = fly(script)
  lines = script.entries.filter_map(entry => {
    :run_by_hand(alarm) = entry.command else return none
    if not flight.has_power_at(entry.at) { return none }
    some(Request { alarm, at: entry.at, origin: :by_hand })
  })

  requests = flight.runs.map(run => run.request) + flight.frames[flight.last_second()].waiting
  expect requests.count(it => it.is_by_hand()) == lines.size
  for line in lines {
    expect requests.has(line)
    if flight.frames.get(line.at + 1) is some(next) and not next.craft.is_shut_down() {
      expect next.monitor(line.alarm).count == 0
    }
  }
}

test "a trip that never gets its turn has a fate, with how long it was queued" {
  // The radio goes off at 56, and higher priorities have the probe from then until the end.
  var script = cases.script_of(:shutdown)
  starved = Request { alarm: :no_signal, at: 62, origin: :trip(6) }
  expect fly(script).fates[0] == Fate { request: starved, queued_until: 225, run: none }
  script.add(70, :set_enabled(:no_signal, false))
  expect fly(script).fates[0] == Fate { request: starved, queued_until: 70, run: none }
  expect fly(cases.script_of(:last_radio)).fates.all(it => it.run is not none)
}

test "a link that switches a monitor off and on in the second of its trip keeps the dot too" {
  flicks = [false, true].map(is_on => Entry { at: 34, command: :set_enabled(:no_signal, is_on) })
  dropped = Request { alarm: :no_signal, at: 34, origin: :trip(6) }
  expect fly(Script.of(cases.script_of(:shutdown).entries + flicks)).fates[0]
    == Fate { request: dropped, queued_until: 34, run: none }
}

test "every request that was queued has one fate, which is its one recovery or none" (
  case: cases.Case,
  commands: List<(Second, Command)>,
) {
  flight = fly(busy_script(case, commands))
  for frame in flight.frames {
    for request in frame.waiting { expect flight.fates.count(it => it.request == request) == 1 }
  }

  for fate in flight.fates {
    (request, until) = (fate.request, fate.queued_until)
    runs = flight.runs.filter(run => run.request == request)
    expect runs == if fate.run is some(position) { [flight.runs[position]] } else { [] }
    expect fate.was_held_up() == runs.all(run => run.seconds_queued() > 0)
    expect flight.frames[request.at..until].all(frame => frame.waiting.has(request))
    expect until == flight.last_second() or not flight.frames[until].waiting.has(request)
  }
}
