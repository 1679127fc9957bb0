// Flies the same faults again with one monitor set differently, to find what would have helped.
import ./alarms { Alarm }
import ./change { Change, Choice, changes_to }
import ./findings { Outcome, outcome }
import ./fix { fix_of }
import ./flight { fly }
import ./script { Script, Second }

// The script with one monitor set this way for the whole flight.
pub fn with_change(take script: Script, change: Change) -> Script {
  // It makes just that change to the fix, which is what the search for a safe change counts on.
  claim fix_of(result) == fix_of(old script).changed(change)

  script.add(0, :set_enabled(change.alarm, change.choice != :off))
  if change.choice is :waits(wait) { script.add(0, :set_wait(change.alarm, wait)) }
  script
}

// How the flight ends with one change, which is what a square of the map shows.
pub data WhatIf { change: Change, outcome: Outcome }

pub fn what_ifs(script: Script, alarm: Alarm) -> List<WhatIf> {
  changes_to(alarm)
    .map(change => WhatIf { change, outcome: outcome(fly(with_change(copy script, change))) })
}

// Whether the script already has the monitor set this way for the whole flight.
pub fn is_current(script: Script, change: Change) -> Bool {
  moments: List<Second> = [0] + script.entries.map(entry => entry.at)
  moments.all(second => {
    setting = script.setting_at(second, change.alarm)
    change.choice == if setting.is_enabled { Choice.waits(setting.wait) } else { Choice.off }
  })
}
