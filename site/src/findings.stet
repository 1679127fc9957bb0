// What the board wants to know of a flight.
import ./craft { Fault }
import ./cycles { Cycle, find_cycles }
import ./equipment { Unit }
import ./flight { Flight }
import ./sequencer { Trip }

// The run after `victim` is the one that took over.
pub data Interruption { victim: Size, at: Int }

pub fn Interruption.by(self) -> Size { @victim + 1 }

pub fn interruptions(flight: Flight) -> List<Interruption> {
  var found = List<Interruption>()
  for victim, run in flight.runs {
    if run.was_interrupted() { found.push(Interruption { victim, at: run.end }) }
  }

  found
}

// A trip that sat in the queue until `until`, when the flight ended or its monitor was disabled.
pub data UnansweredTrip { trip: Trip, until: Int }

pub fn unanswered_trips(flight: Flight) -> List<UnansweredTrip> {
  var last_seen = Map<Trip, Int>()
  for second, frame in flight.frames {
    for trip in frame.waiting { last_seen[trip] = second }
  }

  last_seen.retain((trip, _) => not flight.runs.any(run => run.trip == trip))
  last_seen.map((trip, second) => UnansweredTrip {
    trip,
    until: min(second + 1, flight.last_second()),
  })
}

pub fn cycles(flight: Flight) -> List<Cycle> { find_cycles(flight.runs.map(run => run.trip.alarm)) }

// A unit that was marked failed, and what was really wrong with it at that moment.
pub data Retirement { unit: Unit, at: Int, run: Size, fault: Fault?, restored_at: Int? }

// A unit with only a glitch would have been working again within seconds.
pub fn Retirement.was_healthy(self) -> Bool { @fault is none or @fault == Fault.glitch }

pub fn retirements(flight: Flight) -> List<Retirement> {
  var found = List<Retirement>()
  for at, frame in flight.frames {
    if frame.deed is not some(:marked(unit)) { continue }
    marked_for = flight.frames[at..].find_where(later => not later.is_marked(unit))
    found.push(Retirement {
      unit,
      at,
      run: flight.running_at(at) else panic("only a recovery marks a unit"),
      // This second's frame also has faults that were injected after the marking.
      fault: flight.frames[at - 1].craft.fault_of(unit),
      restored_at: marked_for.map(seconds => at + seconds),
    })
  }

  found
}

// How long a probe's readings must have been good at the end, for it to count as settled.
const settling_seconds = 60

// From worst to best.
pub type Outcome = shut_down(at: Int) | unsettled | wasteful(healthy_units: Int) | sound

pub fn outcome(flight: Flight) -> Outcome {
  if flight.ends_in_shutdown() { return :shut_down(flight.last_second()) }

  ending = flight.frames[flight.frames.size - settling_seconds..]
  if ending.any(frame => not frame.craft.readings.bad().is_empty()) { return :unsettled }

  wasted = Set.of(retirements(flight).filter(it => it.was_healthy()).map(it => it.unit))
  if wasted.size > 0 { :wasteful(wasted.size) } else { :sound }
}
