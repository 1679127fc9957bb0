// Each "x" is a bad reading and each "." a good one. The answer has a "!" where it tripped.
fn trips(edit monitor: Monitor, readings: Str) -> Text {
  var marks = ""
  for reading in readings.bytes {
    marks.add(if monitor.observe(reading == 'x', false) { "!" } else { "-" })
  }

  marks
}

test "one good reading starts the count again" {
  var monitor = Monitor(3)
  expect trips(edit monitor, "xx.xx.xxx") == "--------!"
}

test "after a trip, it takes a whole new run to trip again" {
  var monitor = Monitor(2)
  expect trips(edit monitor, "xxxxx") == "-!-!-"
}

test "a wait that's cut below the count trips on the next bad reading, and not on a good one" {
  var monitor = Monitor(9)
  expect trips(edit monitor, "xxxx") == "----"
  monitor.setting.wait = 2
  var recovered = copy monitor
  expect trips(edit monitor, "x") == "!"
  expect trips(edit recovered, ".x") == "--"
}

test "a monitor that's off never trips, and starts from nothing when it's back on" {
  var monitor = Monitor(3)
  expect trips(edit monitor, "xx") == "--"
  monitor.set_enabled(false)
  expect trips(edit monitor, "xxxx") == "----"
  monitor.set_enabled(true)
  expect trips(edit monitor, "xxx") == "--!"
}
