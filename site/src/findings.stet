// What the board wants to know of a flight.
import ./alarms { Action, Alarm, action_at }
import ./craft { Fault }
import ./cycles { Cycle, find_cycles }
import ./equipment { Unit }
import ./flight { Flight }
import ./protection { Deed }
import ./script { Script }
import ./sequencer { Run, is_due }

part proofs/findings

// `victim` and `interrupter` are positions in the list of runs.
pub data Interruption { victim: Size, interrupter: Size, at: Int }

pub fn interruptions(flight: Flight) -> List<Interruption> {
  // Each one names a recovery that was cut short, and the higher priority that took over just then.
  claim every cut in result {
    cut.interrupter < flight.runs.size
      and is_takeover(flight.runs[cut.victim], flight.runs[cut.interrupter], cut.at)
  }

  // Every recovery that didn't get its full length is listed, once and in order.
  claim every victim, run in flight.runs {
    if run.end - run.start != run.request.alarm.length {
      any cut in result { cut.victim == victim }
    }
  }

  claim every i in 1..result.size { result[i - 1].victim < result[i].victim }

  var found = List<Interruption>()
  for victim, run in flight.runs {
    interrupter = flight.interrupter_of(victim) else continue
    found.push(Interruption { victim, interrupter, at: run.end })
  }

  found
}

spec fn is_takeover(victim: Run, winner: Run, at: Int) -> Bool {
  victim.start < at < victim.start + victim.request.alarm.length
    and victim.end == at
    and winner.start == at
    and winner.request.alarm.priority > victim.request.alarm.priority
}

pub fn cycles(flight: Flight) -> List<Cycle> {
  find_cycles(flight.runs.map(run => run.request.alarm))
}

// A unit that was marked failed, and what was really wrong with it at that moment.
pub data Retirement { unit: Unit, at: Int, run: Size, fault: Fault?, restored_at: Int? }

// A unit with only a glitch would have been working again within seconds.
pub fn Retirement.was_healthy(self) -> Bool { @fault is none or @fault == Fault.glitch }

pub fn retirements(flight: Flight) -> List<Retirement> {
  claim never panics

  // Each one is a unit that was marked then, by the recovery that it names.
  claim every retirement in result { was_marked(retirement, flight) }

  // It's called healthy unless the script had killed or shorted it by then, and not repaired it.
  claim every retirement in result { is_judged_fairly(retirement, flight.script) }

  // Its mark stayed until the reviewer's command that it names, or else to the end.
  claim every retirement in result { stayed_marked(retirement, flight) }

  // Every marking is listed, once and in order.
  claim every at, frame in flight.frames {
    if frame.deed is some(:marked(unit)) {
      any it in result { it.unit == unit and it.at == at }
    }
  }

  claim every i in 1..result.size { result[i - 1].at < result[i].at }

  // No unit is ever shown as marked failed without an entry that accounts for it.
  claim every second, frame in flight.frames {
    every unit: Unit {
      if frame.is_marked(unit) {
        any it in result { it.covers(unit, second) }
      }
    }
  }

  var found = List<Retirement>()
  for at, frame in flight.frames {
    invariant every it in found { it.at < at and is_true_of(it, flight) }

    // The entries so far account for every mark so far.
    invariant every second in 0..at {
      every unit: Unit {
        if flight.frames[second].is_marked(unit) {
          any it in found { it.covers(unit, second) }
        }
      }
    }

    if frame.deed is some(:marked(unit)) { found.push(retirement_of(unit, at, flight)) }
    proof marks_stay_covered(found, flight, at)
  }

  found
}

fn retirement_of(unit: Unit, at: Size, flight: Flight) -> Retirement {
  proved require at < flight.frames.size and flight.frames[at].deed == Deed.marked(unit)
  claim never panics
  claim result.unit == unit and result.at == at
  claim was_marked(result, flight)
  claim is_judged_fairly(result, flight.script)
  claim stayed_marked(result, flight)

  proof marking_is_a_step(unit, at, flight)
  marked_for = flight.frames[at..].find_where(later => not later.is_marked(unit))
  Retirement {
    unit,
    at,
    run: flight.running_at(at) else panic("only a recovery marks a unit"),
    // This second's frame also has faults that were injected after the marking.
    fault: flight.frames[at - 1].craft.fault_of(unit),
    restored_at: marked_for.map(seconds => at + seconds),
  }
}

spec fn is_judged_fairly(retirement: Retirement, script: Script) -> Bool {
  match script.lasting_fault(retirement.unit, retirement.at) {
    none => retirement.was_healthy()
    some(fault) => retirement.fault == fault and not retirement.was_healthy()
  }
}

spec fn Retirement.covers(self, unit: Unit, second: Int) -> Bool {
  @unit == unit and @at <= second < (@restored_at else second + 1)
}

spec fn was_marked(retirement: Retirement, flight: Flight) -> Bool {
  (unit, at) = (retirement.unit, retirement.at)
  run = flight.runs.get(retirement.run) else return false
  0 < at < flight.frames.size
    and not flight.frames[at - 1].is_marked(unit)
    and flight.frames[at].deed == Deed.marked(unit)
    and run.start <= at < run.end
    and action_at(run.request.alarm, at - run.start) == Action.retire(unit.kind)
}

spec fn stayed_marked(retirement: Retirement, flight: Flight) -> Bool {
  (unit, at) = (retirement.unit, retirement.at)
  until = retirement.restored_at else flight.frames.size
  0 <= at <= until <= flight.frames.size
    and (every second in at..until { flight.frames[second].is_marked(unit) })
    and if retirement.restored_at is some(second) {
      second < flight.frames.size
        and flight.script.restores(unit, second)
        and not flight.frames[second].is_marked(unit)
    }
}

// The healthy units that have been given up by this second, even if a mark has since been cleared.
pub fn wasted_by(second: Int, retirements: [Retirement]) -> Set<Unit> {
  claim every unit: Unit {
    result.has(unit)
      == any it in retirements { it.unit == unit and it.at <= second and it.was_healthy() }
  }

  Set.of(retirements.filter(it => it.at <= second and it.was_healthy()).map(it => it.unit))
}

// How many of each finding there would be, if the flight ended at some second.
pub data Tally { interruptions: Int, cycles: Int, wasted_units: Int }

pub fn tally_at(second: Int, flight: Flight) -> Tally {
  // The whole flight's cycles won't do, since a longer one takes in those that came before it.
  started = flight.runs.filter(run => run.start <= second)
  Tally {
    interruptions: interruptions(flight).count(it => it.at <= second),
    cycles: find_cycles(started.map(run => run.request.alarm)).size,
    wasted_units: wasted_by(second, retirements(flight)).size,
  }
}

// How long a probe's readings must have been good at the end, for it to count as settled.
const settling_seconds = 60

// From worst to best.
pub type Outcome = shut_down(at: Int) | unsettled | wasteful(healthy_units: Int) | sound

pub fn outcome(flight: Flight) -> Outcome {
  claim never panics
  claim (result is :shut_down(_)) == any frame in flight.frames { frame.craft.is_shut_down() }

  // A flight is never said to end well if it gave up a healthy unit, or had a bad reading in its
  // last minute.
  claim if result == :sound {
    every second, frame in flight.frames {
      if frame.deed is some(:marked(unit)) { flight.script.lasting_fault(unit, second) is not none }
    }
  }

  claim if result is not :shut_down(_) {
    (result == :unsettled)
      == any second in flight.frames.size - settling_seconds..flight.frames.size {
        any alarm: Alarm { flight.frames[second].craft.readings.is_bad(alarm) }
      }
  }

  if flight.ends_in_shutdown() { return :shut_down(flight.last_second()) }

  ending = flight.frames[flight.frames.size - settling_seconds..]
  if ending.any(frame => not frame.craft.readings.bad().is_empty()) { return :unsettled }

  wasted = wasted_by(flight.last_second(), retirements(flight))
  if wasted.size > 0 { :wasteful(wasted.size) } else { :sound }
}
