import ./cases { Case, script_of }
import ./findings { outcome }
import ./fix { fix_of }
import ./flight { fly }
import ./helpers { busy_script }
import ./script { Command, Script, Second }
import ./trials { StrikeTime }
import ./what_if { with_setting }

fn answer(script: Script, strike: StrikeTime = 10) -> Answer? {
  setup = Setup { fix: fix_of(script), strike }
  var search = Search(setup)
  while not search.is_done() {
    expect search.answer_for(setup) is none
    search = search.advanced()
  }

  expect search.answer_for(Setup { ..setup, strike: (strike + 1) % 121 }) is none
  search.answer_for(setup)
}

fn offer(alarm: Alarm, choice: Wait?, bettered: Int) -> Answer {
  :offer(Offer { change: Change { alarm, choice }, bettered })
}

test "the changes are the map's 155, down the rack, and from the shortest wait to Off" {
  expect changes.size == 155 and Set.of(changes).size == 155
  expect changes[0] == Change { alarm: :low_battery, choice: 1 }
  expect changes[29] == Change { alarm: :low_battery, choice: 30 }
  expect changes[30] == Change { alarm: :low_battery, choice: none }
  expect changes[31] == Change { alarm: :too_hot, choice: 1 }
}

test "a change does to the fix what picking its square of the map does" (
  case: Case,
  commands: List<(Second, Command)>,
  alarm: Alarm,
  choice: Wait?,
) {
  script = busy_script(case, commands)
  expect fix_of(with_setting(script, alarm, choice)) == fix_of(script).changed(alarm, choice)
}

test "two safe changes mend the usual settings, and then there's no other" {
  var script = script_of(:shutdown)
  expect answer(script) == offer(:off_target, 15, 10)
  script = with_setting(script, :off_target, 15)

  // The waits from 17 to 19 s better as many.
  expect answer(script) == offer(:no_signal, 16, 14)
  expect answer(with_setting(script, :no_signal, 16)) == Answer.nothing_safe
}

test "a change is judged against the present fix, at the strike time" {
  expect answer(script_of(:too_patient)) == offer(:no_signal, 16, 24)
  expect answer(script_of(:blank), strike: 60) == offer(:no_signal, 28, 26)
}

// Each trial's ending as a number, of which more is better.
fn scores(script: Script, strike: StrikeTime) -> List<Int> {
  all_trials.map(trial => match outcome(fly(trial.script(Setup { fix: fix_of(script), strike }))) {
    :shut_down(_) => -100
    :unsettled => -50
    :wasteful(units) => -units
    :sound => 0
  })
}

// A plain model, which picks every square of the map in the map's own order, and then sorts.
fn plain_answer(script: Script, strike: StrikeTime) -> Answer {
  before = scores(script, strike)
  var safe = List<Offer>()
  for alarm in Alarm.all {
    for choice in what_if.trials(script, alarm).map(it => it.choice) {
      after = scores(with_setting(copy script, alarm, choice), strike)
      gains = List.filled_by(after.size, i => after[i] - before[i])
      if gains.any(gain => gain < 0) or gains.all(gain => gain == 0) { continue }
      safe.push(Offer { change: Change { alarm, choice }, bettered: gains.count(gain => gain > 0) })
    }
  }

  safe.sort_by(
    it => (-it.bettered, Int(it.change.alarm), it.change.choice is none, it.change.choice else 1)
  )
  if safe.first() is some(best) { :offer(best) } else { :nothing_safe }
}

test "the search agrees with a plain model, on odd fixes and at both ends of the strike time" {
  all_off = Alarm.all.map(alarm => (Second(240), Command.set_enabled(alarm, false)))
  hasty = Alarm.all.map(alarm => (Second(30), Command.set_wait(alarm, 1)))
  (script, strike) = each(
    (busy_script(:shutdown, all_off + hasty), StrikeTime(0)),
    (busy_script(:too_patient, hasty), StrikeTime(120)),
  )
  expect answer(script, strike: strike) == plain_answer(script, strike)
}
