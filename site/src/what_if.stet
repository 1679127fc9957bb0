// Flies the same faults again with one monitor set differently, to find what would have helped.
import ./alarms { Alarm }
import ./findings { Outcome, outcome }
import ./fix { fix_of }
import ./flight { fly }
import ./monitor { Wait, longest_wait }
import ./script { Script, Second }

// The script with one monitor set this way for the whole flight. No wait means that it's disabled.
pub fn with_setting(take script: Script, alarm: Alarm, choice: Wait?) -> Script {
  // It makes just that change to the fix, which is what the search for a safe change counts on.
  claim fix_of(result) == fix_of(old script).changed(alarm, choice)

  script.add(0, :set_enabled(alarm, choice is not none))
  if choice is some(wait) { script.add(0, :set_wait(alarm, wait)) }
  script
}

pub data Trial { choice: Wait?, outcome: Outcome }

pub fn trials(script: Script, alarm: Alarm) -> List<Trial> {
  var choices: List<Wait?> = [none]
  for wait in 1..=longest_wait { choices.push(wait) }
  choices.map(choice => Trial {
    choice,
    outcome: outcome(fly(with_setting(copy script, alarm, choice))),
  })
}

// Whether the script already has the monitor set this way for the whole flight.
pub fn is_current(script: Script, alarm: Alarm, choice: Wait?) -> Bool {
  moments: List<Second> = [0] + script.entries.map(entry => entry.at)
  moments.all(second => {
    setting = script.setting_at(second, alarm)
    choice == if setting.is_enabled { some(setting.wait) } else { none }
  })
}
