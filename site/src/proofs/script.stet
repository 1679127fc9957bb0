// How settings and faults change from one second to the next, and when a command is added.
part of script

// What one second's commands make of a setting.
pub spec fn changed_at(second: Int, entries: [Entry], setting: Setting, alarm: Alarm) -> Setting {
  last = entries.last() else return setting
  earlier = changed_at(second, entries[..entries.size - 1], setting, alarm)
  if last.at == second { changed_by(last.command, earlier, alarm) } else { earlier }
}

pub proof fn settings_start_as_usual(script: Script) {
  claim every alarm: Alarm {
    script.setting_for(0, alarm) == Setting { wait: alarm.usual_wait }
  } by {
    none_are_past(script.entries, alarm)
  }
}

proof fn none_are_past(entries: [Entry], alarm: Alarm) {
  claim last_setting(entries, 0, alarm) == Setting { wait: alarm.usual_wait }

  if entries.size > 0 { none_are_past(entries[..entries.size - 1], alarm) }
}

pub proof fn settings_go_by_seconds(script: Script, second: Int) {
  claim every alarm: Alarm {
    script.setting_for(second + 1, alarm)
      == changed_at(second, script.entries, script.setting_for(second, alarm), alarm)
  } by {
    setting_goes_by_seconds(script.entries, second, alarm)
  }
}

proof fn setting_goes_by_seconds(entries: [Entry], second: Int, alarm: Alarm) {
  require every later in 0..entries.size {
    every earlier in 0..later { entries[earlier].at <= entries[later].at }
  }

  claim last_setting(entries, second + 1, alarm)
    == changed_at(second, entries, last_setting(entries, second, alarm), alarm)

  if entries.last() is some(last) {
    rest = entries[..entries.size - 1]
    if last.at < second {
      all_are_past(entries, second, last_setting(entries, second, alarm), alarm)
    } else {
      setting_goes_by_seconds(rest, second, alarm)
    }
  }
}

proof fn all_are_past(entries: [Entry], second: Int, setting: Setting, alarm: Alarm) {
  require every entry in entries { entry.at < second }
  claim changed_at(second, entries, setting, alarm) == setting
  claim last_setting(entries, second + 1, alarm) == last_setting(entries, second, alarm)

  if entries.size > 0 {
    all_are_past(entries[..entries.size - 1], second, setting, alarm)
  }
}

proof fn stays_in_force(command: Command, entries: [Entry], from: Int, to: Int) {
  require from <= to
  require every entry in entries { entry.at < from or not sets_the_same(entry.command, command) }
  claim is_in_force(command, entries, to) == is_in_force(command, entries, from)

  if entries.size > 0 {
    stays_in_force(command, entries[..entries.size - 1], from, to)
  }
}

proof fn last_word_wins(entries: [Entry], position: Int, second: Int) {
  require 0 <= position < entries.size, entries[position].at < second
  require every later in position + 1..entries.size {
    not sets_the_same(entries[later].command, entries[position].command)
  }

  claim is_in_force(entries[position].command, entries, second)

  if position < entries.size - 1 {
    last_word_wins(entries[..entries.size - 1], position, second)
  }
}

// Whether two scripts finally leave a monitor alike, apart from what this command sets.
spec fn differ_only_by(command: Command, first: [Entry], second: [Entry], alarm: Alarm) -> Bool {
  changed_by(command, last_setting(first, flight_seconds + 1, alarm), alarm)
    == changed_by(command, last_setting(second, flight_seconds + 1, alarm), alarm)
}

proof fn dropping_keeps_the_rest(command: Command, entries: [Entry], at: Int, alarm: Alarm) {
  spec kept = entries.filter(entry => entry.at < at or not sets_the_same(entry.command, command))
  claim differ_only_by(command, kept, entries, alarm)

  if entries.size > 0 {
    dropping_keeps_the_rest(command, entries[..entries.size - 1], at, alarm)
  }
}

proof fn inserting_keeps_the_rest(after: [Entry], before: [Entry], position: Int, alarm: Alarm) {
  require 0 <= position <= before.size, after.size == before.size + 1
  require after[..position] == before[..position], after[position + 1..] == before[position..]
  claim differ_only_by(after[position].command, after, before, alarm)

  if position < before.size {
    inserting_keeps_the_rest(after[..before.size], before[..before.size - 1], position, alarm)
  }
}

// What one second's commands leave of a unit's lasting fault.
pub spec fn left_at(second: Int, entries: [Entry], fault: Fault?, unit: Unit) -> Fault? {
  last = entries.last() else return fault
  earlier = left_at(second, entries[..entries.size - 1], fault, unit)
  if last.at == second { left_by(last.command, earlier, unit) } else { earlier }
}

pub proof fn units_start_sound(script: Script) {
  claim every unit: Unit { script.lasting_fault(unit, 0) is none }
}

pub proof fn faults_go_by_seconds(script: Script, second: Int) {
  claim every unit: Unit {
    script.lasting_fault(unit, second + 1)
      == left_at(second, script.entries, script.lasting_fault(unit, second), unit)
  } by {
    fault_goes_by_seconds(script.entries, second, unit)
  }
}

proof fn fault_goes_by_seconds(entries: [Entry], second: Int, unit: Unit) {
  require every later in 0..entries.size {
    every earlier in 0..later { entries[earlier].at <= entries[later].at }
  }

  claim last_fault(entries, second + 1, unit)
    == left_at(second, entries, last_fault(entries, second, unit), unit)

  if entries.last() is some(last) and last.at >= second {
    fault_goes_by_seconds(entries[..entries.size - 1], second, unit)
  }
}
