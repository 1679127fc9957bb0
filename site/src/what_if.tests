import ./cases { Case, script_of }
import ./flight_helpers { busy_script }
import ./script { Command, flight_seconds }

test "a sensor monitor that outwaits the glitch saves the probe" {
  // The pointing is out of limits from 16 to 21, which is six readings.
  for square in what_ifs(script_of(:shutdown), :off_target) {
    is_patient = square.change.choice is :off | :waits(7..=30)
    expect (square.outcome == :sound) == is_patient
    expect is_current(script_of(:shutdown), square.change) == (square.change.choice == :waits(4))
  }
}

test "a change overrides what was done to that monitor in flight" {
  var script = script_of(:shutdown)
  script.add(5, :set_enabled(:off_target, false))
  script.add(9, :set_wait(:off_target, 20))
  expect with_change(script, Change { alarm: :off_target, choice: :waits(4) })
    == script_of(:shutdown)
  expect not what_ifs(script, :off_target).any(square => is_current(script, square.change))
}

test "a change sets its monitor for the whole flight, and leaves the others as they were" (
  case: Case,
  commands: List<(Second, Command)>,
  change: Change,
) {
  script = busy_script(case, commands)
  tried = with_change(script, change)
  expect is_current(tried, change)
  for second in 0..=flight_seconds {
    setting = tried.setting_at(second, change.alarm)
    match change.choice {
      :off => expect not setting.is_enabled
      :waits(wait) => expect setting.is_enabled and setting.wait == wait
    }

    for other in Alarm.all {
      if other != change.alarm {
        expect tried.setting_at(second, other) == script.setting_at(second, other)
      }
    }
  }
}
