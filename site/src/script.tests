fn lines(script: Script) -> List<(Int, Command)> {
  script.entries.map(entry => (Int(entry.at), entry.command))
}

test "commands stay in order of time, and then in the order they were given" {
  var script = Script()
  script.add(20, :enter(:noise))
  script.add(10, :enter(:noise))
  script.add(10, :enter(:eclipse))
  expect lines(script) == [(10, :enter(:noise)), (10, :enter(:eclipse)), (20, :enter(:noise))]
}

test "a command that's given twice running is kept once" {
  var script = Script()
  script.add(10, :enter(:noise))
  script.add(10, :enter(:noise))
  expect script.entries.size == 1
}

test "a recovery is asked for once in a second, whatever comes between the presses" {
  var script = Script()
  for alarm in [Alarm.too_hot, Alarm.no_signal, Alarm.too_hot] {
    script.add(10, :run_by_hand(alarm))
  }

  script.add(11, :run_by_hand(:too_hot))
  expect lines(script)
    == [(10, :run_by_hand(:too_hot)), (10, :run_by_hand(:no_signal)), (11, :run_by_hand(:too_hot))]
}

test "a setting replaces its own later changes, and no others" {
  var script = Script()
  script.add(5, :set_wait(:too_cold, 7))
  script.add(30, :set_wait(:too_cold, 9))
  script.add(30, :set_wait(:too_hot, 9))
  script.add(30, :set_enabled(:too_cold, false))
  script.add(10, :set_wait(:too_cold, 12))
  expect lines(script) == [
    (5, :set_wait(:too_cold, 7)),
    (10, :set_wait(:too_cold, 12)),
    (30, :set_wait(:too_hot, 9)),
    (30, :set_enabled(:too_cold, false)),
  ]
}

test "adding a command drops only later changes to the same setting" (
  entries: List<Entry>,
  added: Entry,
) {
  var script = Script.of(entries)
  kept = script.entries.filter(
    entry => entry.at < added.at
      or setting_in(entry.command) is none
      or setting_in(entry.command) != setting_in(added.command)
  )
  script.add(added.at, added.command)

  (before, after) = (kept.filter(it => it.at <= added.at), kept.filter(it => it.at > added.at))
  is_needless = setting_in(added.command) is not none
    or before.last() == added
    or (added.command is :run_by_hand(_) and before.has(added))
  expect script.entries == before + [added] + after or (is_needless and script.entries == kept)
}

fn setting_in(command: Command) -> Text? {
  match command {
    :set_wait(alarm, _) => "{alarm.name} wait"
    :set_enabled(alarm, _) => "{alarm.name} switch"
    else => none
  }
}

test "switching a monitor off and on again in one second leaves nothing behind" {
  var script = Script()
  script.add(10, :set_enabled(:too_cold, false))
  script.add(10, :set_enabled(:too_cold, true))
  expect script.entries.is_empty()
}
