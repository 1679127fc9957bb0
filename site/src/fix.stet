// A fix is how the reviewers have finally left the monitors, apart from any one flight.
import ./alarms { Alarm }
import ./change { Change }
import ./monitor { Setting }
import ./script { Script, flight_seconds }

pub data Fix { settings: [Setting; 5] }

pub fn Fix.setting(self, alarm: Alarm) -> Setting { @settings[Int(alarm)] }

// This goes by the script and not the flight, so a change after the shutdown counts.
pub fn fix_of(script: Script) -> Fix {
  claim every alarm: Alarm { result.setting(alarm) == script.final_setting(alarm) }

  var settings = [Setting { wait: 1 }; 5]
  for alarm in Alarm.all {
    settings[Int(alarm)] = script.setting_at(flight_seconds, alarm)
  }

  Fix { settings }
}

pub fn Fix.usual() -> Fix {
  claim every alarm: Alarm { result.setting(alarm) == Setting { wait: alarm.usual_wait } }

  fix_of(Script())
}

// The fix with one monitor set as a square of the map sets it. One that's off keeps its wait.
pub fn Fix.changed(self, change: Change) -> Fix {
  var settings = @settings
  settings[Int(change.alarm)] = match change.choice {
    :off => Setting { ..@setting(change.alarm), is_enabled: false }
    :waits(wait) => Setting { wait, is_enabled: true }
  }

  Fix { settings }
}

test "the fix has each monitor's last wait and last switch, even from the last second" {
  var script = Script()
  script.add(10, :set_wait(:too_hot, 9))
  script.add(20, :set_enabled(:too_hot, false))
  script.add(30, :set_wait(:no_signal, 2))
  script.add(240, :set_wait(:no_signal, 12))
  script.add(40, :set_enabled(:too_cold, false))
  script.add(50, :set_enabled(:too_cold, true))
  expect fix_of(script).settings.map(it => (Int(it.wait), it.is_enabled))
    == [(3, true), (9, false), (4, true), (4, true), (12, true)]
}
