// Tries a fix against every fault, and compares each ending with the one under the usual settings.
import ./alarms { Alarm }
import ./craft { Fault, Hazard }
import ./equipment { Kind, Unit }
import ./findings { Outcome, outcome }
import ./fix { Fix, fix_of }
import ./flight { fly }
import ./script { Script }

pub const latest_strike = 120
pub const usual_strike = 10

pub type StrikeTime = Int where 0 <= it <= latest_strike

// What strikes. A fault is in the A unit, which is the one in use.
pub type Trouble = fault(Kind, Fault) | hazard(Hazard)

// A fault that's in the B unit from the launch.
pub data Hidden { kind: Kind, fault: Fault }

pub data Trial { trouble: Trouble, hidden: Hidden? }

pub const rows: List<Trouble> = Kind.all.flat_map(
  kind => Fault.all.map(fault => Trouble.fault(kind, fault))
) + Hazard.all.map(hazard => Trouble.hazard(hazard))

pub const columns: List<Hidden?> = [
  none,
  Hidden { kind: :radio, fault: :dead }, Hidden { kind: :radio, fault: :short },
  Hidden { kind: :heater, fault: :dead }, Hidden { kind: :heater, fault: :short },
  Hidden { kind: :sensor, fault: :dead }, Hidden { kind: :sensor, fault: :short },
]

// Row by row.
pub const all_trials: List<Trial> =
  rows.flat_map(trouble => columns.map(hidden => Trial { trouble, hidden }))

// All that a trial's ending depends on, besides its row and its column.
pub data Setup { fix: Fix, strike: StrikeTime }

pub fn Trial.script(self, setup: Setup) -> Script {
  // So picking a square leaves the fix as it is.
  claim fix_of(result) == setup.fix

  var script = Script()
  for alarm in Alarm.all {
    script.add(0, :set_wait(alarm, setup.fix.setting(alarm).wait))
    script.add(0, :set_enabled(alarm, setup.fix.setting(alarm).is_enabled))
  }

  if @hidden is some(hidden) {
    script.add(0, :inject(Unit { kind: hidden.kind, side: :b }, hidden.fault))
  }

  match @trouble {
    :fault(kind, fault) => script.add(setup.strike, :inject(Unit { kind, side: :a }, fault))
    :hazard(hazard) => script.add(setup.strike, :enter(hazard))
  }

  script
}

pub fn Trial.ending(self, setup: Setup) -> Outcome { outcome(fly(@script(setup))) }

pub fn is_worse(ending: Outcome, than: Outcome) -> Bool {
  claim result == (standing(ending) < standing(than))

  match (ending, than) {
    (_, :shut_down(_)) | (:sound, _) => false
    (:shut_down(_), _) | (_, :sound) => true
    (_, :unsettled) => false
    (:unsettled, _) => true
    (:wasteful(units), :wasteful(other_units)) => units > other_units
  }
}

// From worst to best. When a flight shuts down doesn't matter.
spec fn standing(ending: Outcome) -> (Int, Int) {
  match ending {
    :shut_down(_) => (0, 0)
    :unsettled => (1, 0)
    :wasteful(units) => (2, -units)
    :sound => (3, 0)
  }
}

// A trial's ending under the fix, and under the usual settings.
pub data Square { trial: Trial, ending: Outcome, usual: Outcome }

pub fn Square.is_better(self) -> Bool { is_worse(@usual, @ending) }

pub fn Square.is_worse(self) -> Bool { is_worse(@ending, @usual) }

// The squares are private, so nobody can read them without saying which setup they want.
pub type Grid { setup: Setup, squares: List<Square> }
  claim are_flown_for(@setup, @squares)

// Each trial has its square, with the endings that flying its script gives under this fix and under
// the usual settings.
spec fn are_flown_for(setup: Setup, squares: [Square]) -> Bool {
  usual = Setup { fix: Fix.usual(), strike: setup.strike }
  squares.size == all_trials.size and every i, square in squares {
    square.trial == all_trials[i]
      and square.ending == outcome(fly(square.trial.script(setup)))
      and square.usual == outcome(fly(square.trial.script(usual)))
  }
}

pub fn Grid.new(setup: Setup) -> Grid {
  usual = Setup { ..setup, fix: Fix.usual() }
  squares = all_trials.map(trial => {
    Square { trial, ending: trial.ending(setup), usual: trial.ending(usual) }
  })

  Grid { setup, squares }
}

// Row by row, or none if they were flown for another fix or strike time.
pub fn Grid.squares_for(self, setup: Setup) -> List<Square>? {
  claim (result is not none) == (setup == @setup)
  claim if result is some(squares) { are_flown_for(setup, squares) }

  if setup == @setup { @squares } else { none }
}
