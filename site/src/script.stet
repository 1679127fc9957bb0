// Everything that reviewers have done to a flight, and when. A flight follows from its script
// alone, which is what lets the console rewind it, and try it with other settings.
import ./alarms { Alarm }
import ./craft { Fault, Hazard }
import ./equipment { Unit }
import ./monitor { Setting, Wait }

pub const flight_seconds = 240

pub type Second = Int where 0 <= it <= flight_seconds

pub type Command =
  | inject(Unit, Fault)
  | repair(Unit)
  | restore(Unit)
  | enter(Hazard)
  | set_wait(Alarm, Wait)
  | set_enabled(Alarm, Bool)

// A command is carried out at the end of its second, so it never changes what has already been
// seen.
pub data Entry { at: Second, command: Command }

pub data Script { entries: List<Entry> = [] }

// Adds a command. A monitor's new setting holds for the rest of the flight, so it takes the place
// of any change to that setting from the same second on.
pub fn Script.add(edit self, at: Second, command: Command) {
  @entries.retain(entry => entry.at < at or not sets_the_same(entry.command, command))
  if @would_change_nothing(at, command) { return }
  position = @entries.find_where(entry => entry.at > at) else @entries.size
  @entries.insert(position, Entry { at, command })
}

fn sets_the_same(first: Command, second: Command) -> Bool {
  match (first, second) {
    (:set_wait(a, _), :set_wait(b, _)) | (:set_enabled(a, _), :set_enabled(b, _)) => a == b
    else => false
  }
}

fn Script.would_change_nothing(self, at: Second, command: Command) -> Bool {
  match command {
    :set_wait(alarm, wait) => @setting_at(at, alarm).wait == wait
    :set_enabled(alarm, is_enabled) => @setting_at(at, alarm).is_enabled == is_enabled
    else => @entries.last_where(entry => entry.at == at)?.command == command
  }
}

pub fn Script.setting_at(self, second: Second, alarm: Alarm) -> Setting {
  var setting = Setting { wait: alarm.usual_wait }
  for entry in @entries {
    if entry.at > second { continue }
    match entry.command {
      :set_wait(target, wait) if target == alarm => setting.wait = wait
      :set_enabled(target, is_enabled) if target == alarm => setting.is_enabled = is_enabled
      else => {}
    }
  }

  setting
}
