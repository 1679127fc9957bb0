// Works out which recovery set off which, by experiment: the flight is flown again with the same
// faults, and neither that recovery nor any later one starts.
import ./alarms { Action, action_at }
import ./craft { Craft, Fault }
import ./equipment { Side, Unit }
import ./flight { Flight, disturb, has_the_faults }
import ./gauges { Readings }
import ./pair { Pair }
import ./protection { Deed, action_of, carry_out }
import ./script { Script, faults_go_by_seconds }
import ./sequencer { Request, Run, has_interruption }

part proofs/causes

// The hardware at each second of the flight, had neither this run nor any later one happened. It
// carries on past a flat battery. Shedding loads may be all that keeps the probe alive, and still
// be what sets off the next alarm, while a fault that comes later is no rescue's doing.
fn hardware_without(position: Size, flight: Flight) -> List<Craft> {
  require position < flight.runs.size
  spec run = flight.runs[position]
  claim never panics
  claim result.size == flight.frames.size
  claim every second in 0..run.start { result[second] == flight.frames[second].craft }
  claim every second in run.start..result.size {
    goes_on_without(run, flight, result[second], result[second - 1], second)
  }

  start = flight.runs[position].start
  var history = flight.frames[..start].map(frame => frame.craft)
  var craft = history[start - 1], pairs = flight.frames[start - 1].pairs
  for second in start..flight.frames.size {
    invariant history.size == second and craft == history[second - 1]
    invariant has_the_faults(craft, flight.script, second)

    craft.advance()
    deed = step_left(position, flight, second).map(action => carry_out(action, edit pairs))
    if deed is some(done) { craft.obey(done) }
    disturb(edit craft, flight.script, second)
    clear_marks(edit pairs, flight.script, second)
    proof faults_go_by_seconds(flight.script, second)
    proof deed_is_all(deed, run, flight, craft, history[second - 1], second)
    history.push(craft)
  }

  history
}

// What the recovery that this one interrupted would have done in this second.
fn step_left(position: Size, flight: Flight, second: Size) -> Action? {
  proved require position < flight.runs.size
  claim never panics
  claim is_left_to_do(result, flight.runs[position], flight, second)

  victim = flight.runs[try flight.victim_of(position)]
  action_at(victim.request.alarm, second - victim.start)
}

// A mark that a reviewer clears in this second frees a later step to give up the other unit.
fn clear_marks(edit pairs: [Pair; 3], script: Script, second: Int) {
  for entry in script.entries {
    if entry.at == second and entry.command is :restore(unit) {
      pairs[Int(unit.kind)].restore(unit.side)
    }
  }
}

// A second has passed in which the hardware did just what the earlier recoveries had left to do.
// Nothing was interrupted, so a sweep runs on, and the units have the script's faults.
spec fn goes_on_without(
  run: Run,
  flight: Flight,
  craft: Craft,
  before: Craft,
  second: Size,
) -> Bool {
  opaque

  (any deed: Deed? {
    is_left_to_do(action_of(deed), run, flight, second) and craft.has_done_just(deed, false, before)
  })
    and craft.reads_as_due_after(before)
    and has_the_faults(craft, flight.script, second + 1)
}

// Whether this is the step that's due from the recovery that `run` interrupted. If it interrupted
// none, nothing is due.
spec fn is_left_to_do(action: Action?, run: Run, flight: Flight, second: Size) -> Bool {
  (every victim in flight.runs {
    if victim.end == run.start and victim.was_interrupted() {
      action == action_at(victim.request.alarm, second - victim.start)
    }
  }) and (action is none or has_interruption(flight.runs, run.start))
}

// What the gauges would have read in that experiment.
pub fn readings_without(position: Size, flight: Flight) -> List<Readings> {
  require position < flight.runs.size
  spec run = flight.runs[position]
  claim never panics
  claim result.size == flight.frames.size
  claim every second in 0..=run.start { result[second] == flight.frames[second].craft.readings }
  claim every second in run.start..result.size {
    if has_no_radio(flight.script, second) { result[second].is_bad(:no_signal) }
  }

  hardware = hardware_without(position, flight)
  prove every second in run.start..hardware.size {
    if has_no_radio(flight.script, second) { hardware[second].readings.is_bad(:no_signal) }
  } by {
    dead_radios_are_silent(hardware[second], hardware[second - 1], flight.script, second)
  }

  hardware.map(craft => craft.readings)
}

// The second at which the battery runs out, if it does.
pub fn shutdown_in(readings: [Readings]) -> Size? { readings.find_where(it => it.battery == 0) }

// For each run, the position of the run that set it off. That's the latest one whose experiment
// avoids the trip. It's none if the faults alone were enough, or if the run was by hand.
pub fn find_causes(flight: Flight) -> List<Size?> {
  claim never panics
  claim result.size == flight.runs.size
  claim every i, cause in result {
    if cause is some(earlier) { earlier < i }
  }

  // A recovery is blamed exactly if it's the latest one that the trip depended on.
  claim every i, cause in result { is_the_cause(cause, i, flight) }

  // Nothing is blamed for a trip that had already happened when it started.
  claim every i, cause in result {
    if cause is some(earlier) { flight.runs[earlier].start < flight.runs[i].request.at }
  }

  // Nothing is blamed for a recovery that was run by hand.
  claim every i, cause in result {
    if flight.runs[i].request.is_by_hand() { cause is none }
  }

  // Nothing is blamed for a silence that the reviewers made certain, by killing both radios.
  claim every i, cause in result {
    if is_bound_to_be_silent(flight.runs[i].request, flight.script) { cause is none }
  }

  alternatives = List.filled_by(flight.runs.size, position => readings_without(position, flight))
  var causes = List<Size?>()
  for i, run in flight.runs {
    invariant every earlier, cause in causes { is_the_cause(cause, earlier, flight) }

    causes.push(alternatives[..i].find_last_where(readings => avoids(readings, run.request)))
  }

  causes
}

spec fn is_bound_to_be_silent(request: Request, script: Script) -> Bool {
  :trip(wait) = request.origin else return false
  request.alarm == :no_signal
    and every second in request.at - wait + 1..=request.at { has_no_radio(script, second) }
}

spec fn has_no_radio(script: Script, second: Int) -> Bool {
  every side: Side {
    script.lasting_fault(Unit { kind: :radio, side }, second) == Fault.dead
  }
}

spec fn is_the_cause(cause: Size?, position: Int, flight: Flight) -> Bool {
  run = flight.runs.get(position) else return false
  every earlier in 0..position {
    if earlier >= (cause else 0) {
      depends_on(run.request, earlier, flight) == (cause == earlier)
    }
  }
}

spec fn depends_on(request: Request, position: Int, flight: Flight) -> Bool {
  0 <= position < flight.runs.size and has_a_good_one(readings_without(position, flight), request)
}

// Whether these readings have a good one among the seconds that the request's monitor counted.
spec fn has_a_good_one(readings: [Readings], request: Request) -> Bool {
  :trip(wait) = request.origin else return false
  any second in request.at - wait + 1..=request.at {
    readings.get(second) is some(reading) and not reading.is_bad(request.alarm)
  }
}

fn avoids(readings: [Readings], request: Request) -> Bool {
  proved require if request.origin is :trip(wait) { wait <= request.at < readings.size }
  claim never panics
  claim result == has_a_good_one(readings, request)

  :trip(wait) = request.origin else return false
  for second in request.at - wait + 1..=request.at {
    if not readings[second].is_bad(request.alarm) { return true }
  }

  false
}
