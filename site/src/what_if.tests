import ./cases { script_of }

test "a sensor monitor that outwaits the glitch saves the probe" {
  // The pointing is out of limits from 16 to 21, which is six readings.
  for trial in trials(script_of(:shutdown), :off_target) {
    is_patient = (trial.choice else 99) > 6
    expect (trial.outcome == :sound) == is_patient
    expect is_current(script_of(:shutdown), :off_target, trial.choice) == (trial.choice == 4)
  }
}

test "a trial overrides what was done to that monitor in flight" {
  var script = script_of(:shutdown)
  script.add(5, :set_enabled(:off_target, false))
  script.add(9, :set_wait(:off_target, 20))
  expect with_setting(script, :off_target, 4) == script_of(:shutdown)
  expect not trials(script, :off_target).any(trial => is_current(script, :off_target, trial.choice))
}
