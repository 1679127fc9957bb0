// Tells one recovery's story in sentences.
import ./alarms { Action, Step, steps_of }
import ./causes { readings_without, shutdown_in }
import ./flight { Flight }
import ./protection { Deed, action_of }
import ./sequencer { Run }
import ./wording { clock }

// Why it ran. `culprit` is the recovery that set it off, if one did.
pub fn reason(run: Run, culprit: Size?, flight: Flight) -> Text {
  (alarm, at) = (run.request.alarm, clock(run.request.at))
  delay = if run.seconds_queued() == 0 {
    ""
  } else {
    " It was queued for {run.seconds_queued()} s."
  }

  :trip(wait) =
    run.request.origin else return "Run by hand: a reviewer asked for it at {at}.{delay}"
  readings = if wait == 1 { "1 bad reading" } else { "{wait} bad readings in a row" }
  "“{alarm.label}” tripped at {at}, having waited for {readings}.{delay} {cause(culprit, flight)}"
}

fn cause(culprit: Size?, flight: Flight) -> Text {
  position = culprit else return "The injected faults were enough to trip it."
  spared = if flight.victim_of(position) is some(victim) {
    "and let {name_of(victim, flight)} finish, "
  } else {
    ""
  }

  blame = "Set off by {name_of(position, flight)}: had the protection stopped before that, "
    + "{spared}this trip wouldn't have happened"
  shutdown = shutdown_in(readings_without(position, flight)) else return "{blame}."
  "{blame}, though the battery would have run out at {clock(shutdown)}."
}

fn name_of(position: Size, flight: Flight) -> Text {
  wording.of_run(position, flight.runs[position])
}

pub fn ending(position: Size, flight: Flight) -> Text {
  if flight.interrupter_of(position) is some(interrupter) {
    "Interrupted by {name_of(interrupter, flight)}"
  } else if flight.runs[position].end <= flight.last_second() {
    "Ran to its end"
  } else if flight.ends_in_shutdown() {
    "Cut off by the shutdown"
  } else {
    "Still running at the end"
  }
}

// What the step came to, if the run got that far.
pub fn deed_of(step: Step, run: Run, flight: Flight) -> Deed? {
  // A recovery takes each of its steps on time, until it's interrupted or the flight ends.
  claim if flight.runs.has(run) and steps_of(run.request.alarm).has(step) {
    action_of(result) == if is_reached(step, run, flight) { some(step.action) } else { none }
  }

  second = run.start + step.at
  if second >= run.end { return none }
  (try flight.frames.get(second)).deed
}

spec fn is_reached(step: Step, run: Run, flight: Flight) -> Bool {
  second = run.start + step.at
  0 <= second < min(run.end, flight.frames.size) and not flight.frames[second].craft.is_shut_down()
}

pub fn of_deed(deed: Deed) -> Text {
  match deed {
    :switched_off(kind) => "{kind.label} off"
    :switched_on(unit) => "{unit.label()} on"
    :swept => "Sweep for stars"
    :marked(unit) => "Mark {unit.label()} failed"
    :kept(unit) => "Keep {unit.label()}, the last one"
  }
}

pub fn of_action(action: Action) -> Text {
  match action {
    :switch_off(kind) => "{kind.label} off"
    :switch_on(kind) => "{kind.label} on"
    :sweep => "Sweep for stars"
    :retire(kind) => "Change {kind.name}"
  }
}
