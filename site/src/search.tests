import ./cases { script_of }
import ./change { Choice }
import ./findings { outcome }
import ./fix { fix_of }
import ./flight { fly }
import ./flight_helpers { busy_script }
import ./monitor { Wait }
import ./script { Command, Script, Second }
import ./trials { StrikeTime }
import ./what_if { with_change }

fn answer(script: Script, strike: StrikeTime = 10) -> Answer? {
  setup = Setup { fix: fix_of(script), strike }
  var search = Search(setup)
  while not search.is_done() {
    expect search.answer_for(setup) is none
    search = search.advanced()
  }

  expect search.answer_for(Setup { ..setup, strike: (strike + 1) % 121 }) is none
  search.answer_for(setup)
}

fn waiting(alarm: Alarm, wait: Wait) -> Change { Change { alarm, choice: :waits(wait) } }

fn offer(alarm: Alarm, wait: Wait, bettered: Int) -> Answer {
  :offer(Offer { change: waiting(alarm, wait), bettered })
}

test "the changes are the map's 155, down the rack, and from the shortest wait to Off" {
  expect changes.size == 155 and Set.of(changes).size == 155
  expect changes[0] == waiting(:low_battery, 1)
  expect changes[29] == waiting(:low_battery, 30)
  expect changes[30] == Change { alarm: :low_battery, choice: :off }
  expect changes[31] == waiting(:too_hot, 1)
}

test "two safe changes mend the usual settings, and then there's no other" {
  var script = script_of(:shutdown)
  expect answer(script) == offer(:off_target, 15, 10)
  script = with_change(script, waiting(:off_target, 15))

  // The waits from 17 to 19 s better as many.
  expect answer(script) == offer(:no_signal, 16, 14)
  expect answer(with_change(script, waiting(:no_signal, 16))) == Answer.nothing_safe
}

test "a change is judged against the present fix, at the strike time" {
  expect answer(script_of(:too_patient)) == offer(:no_signal, 16, 24)
  expect answer(script_of(:blank), strike: 60) == offer(:no_signal, 28, 26)
}

// Each trial's ending as a number, of which more is better.
fn scores(script: Script, strike: StrikeTime) -> List<Int> {
  all_trials.map(trial => match outcome(fly(trial.script(Setup { fix: fix_of(script), strike }))) {
    :shut_down(_) => -100
    :unsettled => -50
    :wasteful(units) => -units
    :sound => 0
  })
}

// A plain model, which picks every square of the map in the map's own order, and then sorts. It
// lists the squares for itself, since the map and the search share their list.
fn plain_answer(script: Script, strike: StrikeTime) -> Answer {
  before = scores(script, strike)
  var safe = List<Offer>()
  for alarm in Alarm.all {
    for column in 0..=30 {
      change = if column == 0 { Change { alarm, choice: :off } } else { waiting(alarm, column) }
      after = scores(with_change(copy script, change), strike)
      gains = List.filled_by(after.size, i => after[i] - before[i])
      if gains.any(gain => gain < 0) or gains.all(gain => gain == 0) { continue }
      safe.push(Offer { change, bettered: gains.count(gain => gain > 0) })
    }
  }

  safe.sort_by(it => {
    wait_or_last = if it.change.choice is :waits(wait) { Int(wait) } else { Int.max_value() }
    (-it.bettered, Int(it.change.alarm), wait_or_last)
  })

  if safe.first() is some(best) { :offer(best) } else { :nothing_safe }
}

test "the search agrees with a plain model, on odd fixes and at both ends of the strike time" {
  all_off = Alarm.all.map(alarm => (Second(240), Command.set_enabled(alarm, false)))
  hasty = Alarm.all.map(alarm => (Second(30), Command.set_wait(alarm, 1)))
  (script, strike) = each(
    (busy_script(:shutdown, all_off + hasty), StrikeTime(0)),
    (busy_script(:too_patient, hasty), StrikeTime(120)),
  )
  expect answer(script, strike: strike) == plain_answer(script, strike)
}
