fn lines(script: Script) -> List<(Int, Command)> {
  script.entries.map(entry => (Int(entry.at), entry.command))
}

test "commands stay in order of time, and then in the order they were given" {
  var script = Script()
  script.add(20, :enter(:noise))
  script.add(10, :enter(:noise))
  script.add(10, :enter(:eclipse))
  expect lines(script) == [(10, :enter(:noise)), (10, :enter(:eclipse)), (20, :enter(:noise))]
}

test "a command that's given twice running is kept once" {
  var script = Script()
  script.add(10, :enter(:noise))
  script.add(10, :enter(:noise))
  expect script.entries.size == 1
}

test "a setting replaces its own later changes, and no others" {
  var script = Script()
  script.add(5, :set_wait(:too_cold, 7))
  script.add(30, :set_wait(:too_cold, 9))
  script.add(30, :set_wait(:too_hot, 9))
  script.add(30, :set_enabled(:too_cold, false))
  script.add(10, :set_wait(:too_cold, 12))
  expect lines(script) == [
    (5, :set_wait(:too_cold, 7)),
    (10, :set_wait(:too_cold, 12)),
    (30, :set_wait(:too_hot, 9)),
    (30, :set_enabled(:too_cold, false)),
  ]
}

test "switching a monitor off and on again in one second leaves nothing behind" {
  var script = Script()
  script.add(10, :set_enabled(:too_cold, false))
  script.add(10, :set_enabled(:too_cold, true))
  expect script.entries.is_empty()
}
