// Everything that reviewers have done to a flight, and when. A flight follows from its script
// alone, which is what lets the console rewind it, and try it with other settings.
import ./alarms { Alarm }
import ./craft { Fault, Hazard }
import ./equipment { Unit }
import ./monitor { Setting, Wait }

part proofs/script

pub const flight_seconds = 240

pub type Second = Int where 0 <= it <= flight_seconds

pub type Command =
  | inject(Unit, Fault)
  | repair(Unit)
  | restore(Unit)
  | enter(Hazard)
  | set_wait(Alarm, Wait)
  | set_enabled(Alarm, Bool)
  | run_by_hand(Alarm)

// A command is carried out at the end of its second, so it never changes what has already been
// seen.
pub data Entry { at: Second, command: Command }

pub type Script { pub readonly entries: List<Entry> = [] }
  // Commands are in order of time, so the last in the list is the last to be carried out.
  claim every later in 0..@entries.size {
    every earlier in 0..later { @entries[earlier].at <= @entries[later].at }
  }

pub fn Script.new() -> Script { Script {} }

pub fn Script.of(entries: [Entry]) -> Script {
  claim is_permutation(result.entries, entries)

  Script { entries: entries.sorted_by(entry => entry.at) }
}

pub fn Script.remove(edit self, position: Size) { _ = @entries.remove(position) }

// Adds a command. A monitor's new setting holds for the rest of the flight, so it takes the place
// of any change to that setting from the same second on.
pub fn Script.add(edit self, at: Second, command: Command) {
  // A reviewer's new setting is the one in force for the rest of the flight.
  claim every second in at + 1..=flight_seconds { is_in_force(command, @entries, second) }

  // It's also how the script finally leaves that setting, and the others are left as they were.
  claim every alarm: Alarm {
    @final_setting(alarm) == changed_by(command, (old self).final_setting(alarm), alarm)
  }

  spec before = @entries
  @entries.retain(entry => entry.at < at or not sets_the_same(entry.command, command))
  spec kept = @entries
  prove every alarm: Alarm { differ_only_by(command, kept, before, alarm) } by {
    dropping_keeps_the_rest(command, before, at, alarm)
  }

  if @would_change_nothing(at, command) {
    prove every second in at + 1..=flight_seconds + 1 {
      is_in_force(command, @entries, second)
    } by {
      stays_in_force(command, @entries, at + 1, second)
    }

    return
  }

  position = @entries.find_where(entry => entry.at > at) else @entries.size
  @entries.insert(position, Entry { at, command })
  prove every second in at + 1..=flight_seconds + 1 { is_in_force(command, @entries, second) } by {
    last_word_wins(@entries, position, second)
  }

  prove every alarm: Alarm { differ_only_by(command, @entries, kept, alarm) } by {
    inserting_keeps_the_rest(@entries, kept, position, alarm)
  }
}

fn sets_the_same(first: Command, second: Command) -> Bool {
  match (first, second) {
    (:set_wait(a, _), :set_wait(b, _)) | (:set_enabled(a, _), :set_enabled(b, _)) => a == b
    else => false
  }
}

fn Script.would_change_nothing(self, at: Second, command: Command) -> Bool {
  match command {
    :set_wait(alarm, wait) => @setting_at(at, alarm).wait == wait
    :set_enabled(alarm, is_enabled) => @setting_at(at, alarm).is_enabled == is_enabled
    :run_by_hand(_) => @entries.has(Entry { at, command })
    else => @entries.last_where(entry => entry.at == at)?.command == command
  }
}

// How the reviewers have set a monitor by the end of this second.
pub fn Script.setting_at(self, second: Second, alarm: Alarm) -> Setting {
  claim result == @setting_for(second + 1, alarm)

  var setting = Setting { wait: alarm.usual_wait }
  for entry in @entries {
    if entry.at > second { continue }
    match entry.command {
      :set_wait(target, wait) if target == alarm => setting.wait = wait
      :set_enabled(target, is_enabled) if target == alarm => setting.is_enabled = is_enabled
      else => {}
    }
  }

  setting
}

// Whether this command gives a fault to a unit that the commands before it have left dead.
pub fn Script.finds_unit_dead(self, position: Size) -> Bool {
  require position < @entries.size
  claim result
    == (@entries[position].command is :inject(unit, _)
      and last_fault(@entries[..position], @entries[position].at + 1, unit) == Fault.dead)

  :inject(unit, _) = @entries[position].command else return false
  kill = Command.inject(unit, :dead)
  latest =
    @entries[..position].last_where(it => it.command == kill or it.command == Command.repair(unit))
  latest?.command == kill
}

pub spec fn Script.restores(self, unit: Unit, second: Int) -> Bool {
  any entry in @entries {
    entry.at == second and entry.command == Command.restore(unit)
  }
}

pub spec fn Script.runs_by_hand(self, alarm: Alarm, second: Int) -> Bool {
  any entry in @entries {
    entry.at == second and entry.command == Command.run_by_hand(alarm)
  }
}

// Whether the commands before this second leave the unit dead or shorted. Either lasts until a
// repair, except that a shorted unit can be killed.
pub spec fn Script.lasting_fault(self, unit: Unit, second: Int) -> Fault? {
  last_fault(@entries, second, unit)
}

spec fn last_fault(entries: [Entry], second: Int, unit: Unit) -> Fault? {
  claim result != Fault.glitch

  // Only a repair makes a dead unit anything else.
  claim (result == Fault.dead) == is_left_dead(entries, second, unit)

  last = try entries.last()
  earlier = last_fault(entries[..entries.size - 1], second, unit)
  if last.at < second { left_by(last.command, earlier, unit) } else { earlier }
}

// Whether the commands before this second have a kill of the unit with no repair after it.
spec fn is_left_dead(entries: [Entry], second: Int, unit: Unit) -> Bool {
  opaque

  any i, kill in entries {
    kill.at < second
      and kill.command == Command.inject(unit, :dead)
      and every later in i + 1..entries.size {
        entries[later].at >= second or entries[later].command != Command.repair(unit)
      }
  }
}

spec fn left_by(command: Command, fault: Fault?, unit: Unit) -> Fault? {
  match command {
    :inject(target, given) if target == unit and given != :glitch and fault != Fault.dead => given
    :repair(target) if target == unit => none
    else => fault
  }
}

// The setting by which a monitor has to judge this second's reading.
pub spec fn Script.setting_for(self, second: Int, alarm: Alarm) -> Setting {
  last_setting(@entries, second, alarm)
}

pub spec fn Script.final_setting(self, alarm: Alarm) -> Setting {
  @setting_for(flight_seconds + 1, alarm)
}

// Each part of a setting is what the last command before this second made it, if there was one.
spec fn last_setting(entries: [Entry], second: Int, alarm: Alarm) -> Setting {
  last = entries.last() else return Setting { wait: alarm.usual_wait }
  earlier = last_setting(entries[..entries.size - 1], second, alarm)
  if last.at < second { changed_by(last.command, earlier, alarm) } else { earlier }
}

spec fn changed_by(command: Command, setting: Setting, alarm: Alarm) -> Setting {
  match command {
    :set_wait(target, wait) if target == alarm => Setting { ..setting, wait }
    :set_enabled(target, is_enabled) if target == alarm => Setting { ..setting, is_enabled }
    else => setting
  }
}

spec fn is_in_force(command: Command, entries: [Entry], second: Int) -> Bool {
  match command {
    :set_wait(alarm, wait) => last_setting(entries, second, alarm).wait == wait
    :set_enabled(alarm, is_enabled) => last_setting(entries, second, alarm).is_enabled == is_enabled
    else => true
  }
}
