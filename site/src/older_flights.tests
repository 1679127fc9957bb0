// Holds flights to what they were before a recovery could be run by hand.
import codec
import random
import sha256
import ./alarms { Alarm }
import ./cases { Case }
import ./causes { find_causes }
import ./craft { Fault, Hazard }
import ./equipment { Kind, Side, Unit }
import ./findings
import ./flight { Flight, fly }
import ./helpers { busy_script }
import ./script { Command, Second }

// One of each kind of command that an older link can have.
fn older_commands(edit rng: random.Rng) -> List<Command> {
  unit = Unit { kind: Kind.all[rng.below(3)], side: Side.all[rng.below(2)] }
  alarm = Alarm.all[rng.below(5)]
  [
    :inject(unit, Fault.all[rng.below(3)]),
    :repair(unit),
    :restore(unit),
    :enter(Hazard.all[rng.below(2)]),
    :set_wait(alarm, 1 + rng.below(30)),
    :set_enabled(alarm, rng.chance(0.5)),
  ]
}

fn account_of(flight: Flight) -> Text {
  var account = ""
  for frame in flight.frames {
    it = frame.craft.readings
    account.add("{it.battery} {it.temperature} {it.pointing} {it.signal} {frame.waiting.size}")
    for monitor in frame.monitors { account.add(" {monitor.count}") }
  }

  for i, cause in find_causes(flight) {
    run = flight.runs[i]
    account.add(" {run.request.alarm.name} {run.request.at} {run.start} {run.end} {cause else i}")
  }

  for it in findings.retirements(flight) { account.add(" {it.unit.label()} {it.at}") }
  account
}

test "120 scripts with no recovery by hand fly just as they did before there were any" {
  set_time_limit(2m)
  var rng = random.new(17), hash = sha256.Sha256()
  for case in Case.all {
    for length in 0..20 {
      var commands = List<(Second, Command)>()
      for _ in 0..length {
        choices = older_commands(edit rng)
        commands.push((Second(rng.below(241)), choices[rng.below(choices.size)]))
      }

      hash.add(account_of(fly(busy_script(case, commands))))
    }
  }

  expect codec.hex(hash.digest()[..8]) == "eaf5f489aed6139a"
}
