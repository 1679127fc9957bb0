// Makes each request at its second, and describes the runs of the first two minutes.
fn schedule(requests: [(Int, Alarm)]) -> List<Text> {
  var sequencer = Sequencer()
  for second in 0..120 {
    for (at, alarm) in requests {
      if at == second { sequencer.request(alarm, 1) }
    }

    sequencer.dispatch()
  }

  sequencer.runs.map(run => "{run.request.alarm.name} {run.start}-{run.end}")
}

test "a higher priority cuts in, and what it interrupted isn't resumed" {
  expect schedule([(0, :no_signal), (5, :too_cold)]) == ["no_signal 0-5", "too_cold 5-17"]
}

test "a lower or an equal priority waits for the end" {
  expect schedule([(0, :too_cold), (5, :no_signal)]) == ["too_cold 0-12", "no_signal 12-26"]
  expect schedule([(0, :too_cold), (5, :too_hot)]) == ["too_cold 0-12", "too_hot 12-30"]
}

test "those that wait go by priority, and then by age" {
  requests: List<(Int, Alarm)> = [(0, :low_battery), (1, :no_signal), (2, :too_cold), (3, :too_hot)]
  expect schedule(requests)
    == ["low_battery 0-26", "too_cold 26-38", "too_hot 38-56", "no_signal 56-70"]
}

test "of two trips in one second, the lower never starts only to be interrupted" {
  expect schedule([(0, :no_signal), (0, :too_cold)]) == ["too_cold 0-12", "no_signal 12-26"]
}

test "a trip that's withdrawn never runs" {
  var sequencer = Sequencer()
  sequencer.request(:too_cold, 1)
  sequencer.request(:no_signal, 1)
  sequencer.dispatch()
  sequencer.withdraw(:no_signal)
  sequencer.withdraw(:too_cold)
  for _ in 0..60 { sequencer.dispatch() }
  expect sequencer.runs.map(run => (run.request.alarm, run.end)) == [(Alarm.too_cold, 12)]
}
