// Works out which recovery set off which, by experiment: the flight is flown again with the
// protection stopped dead just before a recovery, and with the same faults.
import ./flight { Flight, disturb }
import ./gauges { Readings }
import ./sequencer { Run, Trip }

// The readings for each second since launch, had neither this run nor any later one happened. They
// end early if the probe would have shut down.
pub fn readings_without(run: Run, flight: Flight) -> List<Readings> {
  var readings = flight.frames[..run.start].map(frame => frame.craft.readings)
  var craft = flight.frames[run.start - 1].craft
  for second in run.start..flight.frames.size {
    craft.advance()
    readings.push(craft.readings)
    if craft.is_shut_down() { break }
    disturb(edit craft, flight.script, second)
  }

  readings
}

// For each run, the position of the run that set it off. That's the latest one such that stopping
// before it would have avoided the trip. It's none if the faults alone were enough.
pub fn find_causes(flight: Flight) -> List<Size?> {
  claim result.size == flight.runs.size
  claim every i, cause in result {
    if cause is some(earlier) { earlier < i }
  }

  alternatives = flight.runs.map(run => readings_without(run, flight))
  var causes = List<Size?>()
  for i, run in flight.runs {
    causes.push(alternatives[..i].find_last_where(readings => avoids(readings, run.trip)))
  }

  causes
}

// Whether one of the readings that the monitor counted would have been good. A probe that would
// have shut down by then is judged by its last readings. Shedding loads may be all that keeps it
// alive, and still be what sets off the next alarm.
fn avoids(readings: [Readings], trip: Trip) -> Bool {
  for second in trip.at - trip.wait + 1..=trip.at {
    if not readings[min(second, readings.size - 1)].is_bad(trip.alarm) { return true }
  }

  false
}
