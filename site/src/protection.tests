const radio_a = Unit { kind: :radio, side: :a }
const radio_b = Unit { kind: :radio, side: :b }

// Runs for some seconds with the same readings bad, and lists what was done and when.
fn deeds(edit protection: Protection, seconds: Int, bad: [Alarm]) -> List<(Int, Deed)> {
  var done = List<(Int, Deed)>()
  for _ in 0..seconds {
    second = protection.sequencer.now
    if protection.tick(bad) is some(deed) { done.push((second, deed)) }
  }

  done
}

test "a signal that stays lost costs the first radio, but never the second" {
  var protection = Protection()
  expect deeds(edit protection, 35, [:no_signal]) == [
    (5, :switched_off(:radio)),
    (8, :marked(radio_a)),
    (11, :switched_on(radio_b)),
    // The first run ended at 19, and six more bad readings were needed after that.
    (24, :switched_off(:radio)),
    (27, :kept(radio_b)),
    (30, :switched_on(radio_b)),
  ]
}

test "an interrupted recovery takes no more steps" {
  var protection = Protection()
  protection.set_wait(:too_cold, 1)
  expect deeds(edit protection, 6, [:no_signal]) == [(5, :switched_off(:radio))]
  _ = protection.tick([:too_cold])
  expect deeds(edit protection, 60, []).size == 2
  expect not protection.pairs[Int(Kind.radio)].is_marked(:a)
}

test "a trip that has to wait still runs, though its reading has recovered" {
  var protection = Protection()
  _ = deeds(edit protection, 6, [:low_battery, :no_signal])
  expect deeds(edit protection, 60, []).has((31, :marked(radio_a)))
}

test "switching a monitor off drops its waiting trip" {
  var protection = Protection()
  _ = deeds(edit protection, 6, [:low_battery, :no_signal])
  protection.set_enabled(:no_signal, false)
  _ = deeds(edit protection, 60, [:no_signal])
  expect protection.sequencer.runs.map(run => run.request.alarm) == [Alarm.low_battery]
}
