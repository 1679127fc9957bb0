import ./cases { Case, script_of }
import ./flight_helpers { busy_script }
import ./script { Command, Entry, Second }

fn setup_of(case: Case, strike: StrikeTime = usual_strike) -> Setup {
  Setup { fix: fix_of(script_of(case)), strike }
}

fn square_at(squares: [Square], row: Size, column: Size) -> Square { squares[row * 7 + column] }

test "the trials are the eleven troubles, each with the seven hidden faults" {
  expect rows == [
    :fault(:radio, :glitch), :fault(:radio, :dead), :fault(:radio, :short),
    :fault(:heater, :glitch), :fault(:heater, :dead), :fault(:heater, :short),
    :fault(:sensor, :glitch), :fault(:sensor, :dead), :fault(:sensor, :short),
    :hazard(:eclipse), :hazard(:noise),
  ]
  expect all_trials.size == 77 and Set.of(all_trials).size == 77
  expect all_trials[7 * 6 + 4]
    == Trial { trouble: :fault(:sensor, :glitch), hidden: Hidden { kind: :heater, fault: :short } }
}

test "endings go from a shutdown up to ending well, and any two shutdowns are equal" {
  ranked: List<(Int, Outcome)> = [
    (0, :shut_down(94)), (0, :shut_down(192)), (1, :unsettled), (2, :wasteful(3)),
    (3, :wasteful(2)), (4, :wasteful(1)), (5, :sound),
  ]
  for (rank, ending) in ranked {
    for (other_rank, other) in ranked { expect is_worse(ending, other) == (rank < other_rank) }
  }
}

test "a trial has only its row, its column, and the fix from the launch" (
  case: Case,
  commands: List<(Second, Command)>,
  strike: StrikeTime,
  trial: Trial,
) {
  fix = fix_of(busy_script(case, commands))
  script = trial.script(Setup { fix, strike })
  expect fix_of(script) == fix

  var faults = List<Entry>()
  if trial.hidden is some(it) {
    faults.push(Entry { at: 0, command: :inject(Unit { kind: it.kind, side: :b }, it.fault) })
  }

  faults.push(Entry {
    at: strike,
    command: match trial.trouble {
      :fault(kind, fault) => :inject(Unit { kind, side: :a }, fault)
      :hazard(hazard) => :enter(hazard)
    },
  })

  changes = Alarm.all.count(alarm => fix.setting(alarm).wait != alarm.usual_wait)
    + Alarm.all.count(alarm => not fix.setting(alarm).is_enabled)
  expect script.entries[..changes].all(it => it.at == 0) and script.entries[changes..] == faults
}

test "under the usual settings 22 trials end well, and none is better or worse" {
  squares = Grid(setup_of(:shutdown)).squares
  expect squares.count(it => it.ending == :sound) == 22
  expect squares.count(it => it.ending is :wasteful(_)) == 12
  expect squares.count(it => it.ending == :unsettled) == 12
  expect squares.count(it => it.ending is :shut_down(_)) == 31
  expect not squares.any(it => it.is_better() or it.is_worse())
  expect square_at(squares, 6, 4).ending == :shut_down(225)
}

test "a fix can better some trials and worsen others" {
  squares = Grid(setup_of(:too_patient)).squares
  expect squares.count(it => it.ending == :sound) == 22
  expect squares.count(it => it.is_better()) == 18 and squares.count(it => it.is_worse()) == 6
  expect squares.first_where(it => it.is_worse()) == Square {
    trial: Trial { trouble: :fault(:heater, :dead), hidden: none },
    ending: :shut_down(186),
    usual: :sound,
  }
}

test "an eclipse ends differently as it strikes later, with the usual settings flown alike" {
  strikes: List<StrikeTime> = [0, 10, 60, 90]
  eclipses = strikes.map(strike => square_at(Grid(setup_of(:blank, strike: strike)).squares, 9, 0))
  expect eclipses.map(it => it.ending) == [:shut_down(202), :unsettled, :wasteful(2), :sound]
  expect eclipses.all(it => it.usual == it.ending)
}
