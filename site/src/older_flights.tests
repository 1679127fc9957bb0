// Holds flights to what earlier versions of the console made of them.
import codec
import random
import sha256
import ./alarms { Alarm }
import ./cases { Case }
import ./craft { Fault, Hazard }
import ./equipment { Kind, Side, Unit }
import ./findings
import ./flight { Flight, fly }
import ./flight_helpers { busy_script }
import ./script { Command, Second }
import ./wording

// The digests were recorded from just these draws. A new kind of command needs a digest of its own.
fn draw_command(edit rng: random.Rng, may_run_by_hand: Bool) -> (Second, Command) {
  unit = Unit { kind: Kind.all[rng.below(3)], side: Side.all[rng.below(2)] }
  alarm = Alarm.all[rng.below(5)]
  var choices: List<Command> = [
    :inject(unit, Fault.all[rng.below(3)]),
    :repair(unit),
    :restore(unit),
    :enter(Hazard.all[rng.below(2)]),
    :set_wait(alarm, 1 + rng.below(30)),
    :set_enabled(alarm, rng.chance(0.5)),
  ]

  if may_run_by_hand { choices.push(:run_by_hand(alarm)) }
  (Second(rng.below(241)), choices[rng.below(choices.size)])
}

fn account_of(flight: Flight) -> Text {
  var account = ""
  for frame in flight.frames {
    it = frame.craft.readings
    account.add("{it.battery} {it.temperature} {it.pointing} {it.signal} {frame.waiting.size}")
    for monitor in frame.monitors { account.add(" {monitor.count}") }
  }

  for run in flight.runs {
    account.add(" {run.request.alarm.name} {run.request.at} {run.start} {run.end}")
  }

  for it in findings.retirements(flight) { account.add(" {it.unit.label()} {it.at}") }
  account + wording.of_outcome(findings.outcome(flight))
}

// A digest of 120 flights, which are each case with from 0 to 19 commands added.
fn digest_of_flights(may_run_by_hand: Bool) -> Text {
  var rng = random.new(17), hash = sha256.Sha256()
  for case in Case.all {
    for length in 0..20 {
      var commands = List<(Second, Command)>()
      for _ in 0..length { commands.push(draw_command(edit rng, may_run_by_hand)) }
      hash.add(account_of(fly(busy_script(case, commands))))
    }
  }

  codec.hex(hash.digest()[..8])
}

test "120 scripts with no recovery by hand fly just as they did before there were any" {
  set_time_limit(2m)
  expect digest_of_flights(may_run_by_hand: false) == "1a562a1e983a81c4"
}

test "120 scripts that may run recoveries by hand fly just as they always have" {
  set_time_limit(2m)
  expect digest_of_flights(may_run_by_hand: true) == "eccf32d23adf74a5"
}
