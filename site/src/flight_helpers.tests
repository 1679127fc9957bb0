// What the tests of generated flights share.
import ./cases { Case, script_of }
import ./flight { Flight }
import ./script { Command, Script, Second }
import ./sequencer { Request }

// Every generated flight starts from one of the cases, so that there's plenty going on in it.
pub fn busy_script(case: Case, commands: [(Second, Command)]) -> Script {
  var script = script_of(case)
  for (at, command) in commands { script.add(at, command) }
  script
}

// The trips that have a dot on the timeline up to this second, in order.
pub fn trips_shown_by(second: Int, flight: Flight) -> List<Request> {
  flight.fates
    .map(it => it.request)
    .filter(it => it.at <= second and not it.is_by_hand())
    .sorted_by(it => (it.at, Int(it.alarm)))
}
