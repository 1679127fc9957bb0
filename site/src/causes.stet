// Works out which recovery set off which, by experiment: the flight is flown again with the
// protection stopped dead just before a recovery, and with the same faults.
import ./craft { Fault }
import ./equipment { Side, Unit }
import ./flight { Flight, disturb }
import ./gauges { Readings }
import ./script { Script, flight_seconds }
import ./sequencer { Run, Trip }

// The readings for each second since launch, had neither this run nor any later one happened. They
// end early if the probe would have shut down.
pub fn readings_without(run: Run, flight: Flight) -> List<Readings> {
  require 0 < run.start < flight.frames.size
  claim never panics
  claim result.size == flight.frames.size
  claim every second in 0..=run.start { result[second] == flight.frames[second].craft.readings }

  var readings = flight.frames[..run.start].map(frame => frame.craft.readings)
  var craft = flight.frames[run.start - 1].craft
  for second in run.start..flight.frames.size {
    craft.advance()
    readings.push(craft.readings)
    if craft.is_shut_down() { break }
    disturb(edit craft, flight.script, second)
  }

  readings
}

// For each run, the position of the run that set it off. That's the latest one such that stopping
// before it would have avoided the trip. It's none if the faults alone were enough.
pub fn find_causes(flight: Flight) -> List<Size?> {
  claim never panics
  claim result.size == flight.runs.size
  claim every i, cause in result {
    if cause is some(earlier) { earlier < i }
  }

  // A recovery is blamed exactly if it's the latest one that the trip depended on.
  claim every i, cause in result { is_the_cause(cause, i, flight) }

  // Nothing is blamed for a trip that had already happened when it started.
  claim every i, cause in result {
    if cause is some(earlier) { flight.runs[earlier].start < flight.runs[i].trip.at }
  }

  // Nothing is blamed for a silence that the reviewers made certain, by killing both radios.
  claim every i, cause in result {
    if is_bound_to_be_silent(flight.runs[i].trip, flight.script) { cause is none }
  }

  alternatives = flight.runs.map(run => readings_without(run, flight))
  var causes = List<Size?>()
  for i, run in flight.runs {
    causes.push(alternatives[..i].find_last_where(readings => avoids(readings, run.trip)))
  }

  causes
}

spec fn is_bound_to_be_silent(trip: Trip, script: Script) -> Bool {
  trip.alarm == :no_signal
    and every second in trip.at - trip.wait + 1..=trip.at { has_no_radio(script, second) }
}

spec fn has_no_radio(script: Script, second: Int) -> Bool {
  every side: Side {
    script.lasting_fault(Unit { kind: :radio, side }, second) == Fault.dead
  }
}

spec fn is_the_cause(cause: Size?, position: Int, flight: Flight) -> Bool {
  run = flight.runs.get(position) else return false
  every earlier in 0..position {
    if earlier >= (cause else 0) {
      depends_on(run.trip, flight.runs[earlier], flight) == (cause == earlier)
    }
  }
}

spec fn depends_on(trip: Trip, run: Run, flight: Flight) -> Bool {
  0 < run.start < flight.frames.size and has_a_good_one(readings_without(run, flight), trip)
}

// Whether these readings have a good one among the seconds that the trip counted.
spec fn has_a_good_one(readings: [Readings], trip: Trip) -> Bool {
  last = readings.last() else return false
  any second in trip.at - trip.wait + 1..=trip.at {
    not (readings.get(second) else last).is_bad(trip.alarm)
  }
}

// Whether one of the readings that the monitor counted would have been good. A probe that would
// have shut down by then is judged by its last readings. Shedding loads may be all that keeps it
// alive, and still be what sets off the next alarm.
fn avoids(readings: [Readings], trip: Trip) -> Bool {
  proved require readings.size > 0 and trip.wait <= trip.at <= flight_seconds
  claim never panics
  claim result == has_a_good_one(readings, trip)

  for second in trip.at - trip.wait + 1..=trip.at {
    if not readings[min(second, readings.size - 1)].is_bad(trip.alarm) { return true }
  }

  false
}
