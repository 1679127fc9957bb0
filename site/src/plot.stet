// Where things go on the timeline. Across, a unit is one second. Down, a lane is 100 units high,
// with its trace at the top and its recoveries along the bottom.
import ./alarms { Alarm }
import ./cycles { Cycle }
import ./gauges { Gauge, Readings, limit_of }
import ./script { flight_seconds }
import ./sequencer { Run }

pub const lane_height = 100
const trace_top = 8.0
const trace_bottom = 64.0
const bar_middle = 82

// How far across the timeline a second is, in percent.
pub fn across(second: Int) -> F64 { F64(second) * 100.0 / F64(flight_seconds) }

pub fn second_at(x: F64, width: F64) -> Int {
  (x / width * F64(flight_seconds)).round().to_int_clamped(0, flight_seconds)
}

fn height_of(tenths: Int, gauge: Gauge) -> F64 {
  share = F64(tenths - gauge.low) / F64(gauge.high - gauge.low)
  trace_bottom - share * (trace_bottom - trace_top)
}

pub fn limit_height(alarm: Alarm) -> F64 {
  limit = limit_of(alarm)
  height_of(limit.tenths, limit.gauge)
}

// A line through the readings from the second `from` on.
pub fn trace(readings: [Readings], alarm: Alarm, from: Int = 0) -> Text {
  gauge = limit_of(alarm).gauge
  var path = ""
  for second in from..readings.size {
    y = height_of(readings[second].of(gauge), gauge)
    path.add("{if second == from { "M" } else { "L" }}{second} {y.to_fixed(1)}")
  }

  path
}

// A column for each bad reading, a second wide, from the limit to the reading.
pub fn bad_columns(readings: [Readings], alarm: Alarm) -> Text {
  gauge = limit_of(alarm).gauge
  var path = ""
  for second, reading in readings {
    if not reading.is_bad(alarm) { continue }
    y = height_of(reading.of(gauge), gauge)
    path.add(
      "M{second} {limit_height(alarm).to_fixed(1)}V{y.to_fixed(1)}h-1V{limit_height(alarm).to_fixed(1)}z"
    )
  }

  path
}

pub fn bar_height(alarm: Alarm) -> Int { Int(alarm) * lane_height + bar_middle }

// How far down the timeline a lane's bars are, in percent.
pub fn down(alarm: Alarm) -> F64 { F64(bar_height(alarm)) / F64(Alarm.all.size) }

// A curve from the start of one run to the trip that it set off.
pub fn link(cause: Run, effect: Run) -> Text {
  (x1, y1) = (cause.start + 1, bar_height(cause.request.alarm))
  (x2, y2) = (effect.request.at, bar_height(effect.request.alarm))

  // Within one lane it has to arch, or it would hide behind the bars.
  if y1 == y2 { return "M{x1} {y1}C{x1} {y1 - 45} {x2} {y2 - 45} {x2} {y2}" }
  "M{x1} {y1}C{x1} {y2} {x1} {y2} {x2} {y2}"
}

// A frame round those of a cycle's runs that are in one lane. `cycle` is its position in the list.
// Each tier stands taller than the one before, so that frames which overlap can be told apart.
pub data Band { cycle: Size, alarm: Alarm, start: Int, end: Int, tier: Int }

pub fn bands(cycles: [Cycle], runs: [Run]) -> List<Band> {
  var placed = List<Band>()
  for position, cycle in cycles {
    for alarm in Alarm.all {
      in_lane = cycle.members.map(i => runs[i]).filter(run => run.request.alarm == alarm)
      first = in_lane.first() else continue
      (start, end) = (first.start, in_lane[in_lane.size - 1].end)
      overlapped = placed.filter(it => it.alarm == alarm and it.start <= end and start <= it.end)
      var tier = 0
      while overlapped.any(it => it.tier == tier) { tier += 1 }
      placed.push(Band { cycle: position, alarm, start, end, tier })
    }
  }

  placed
}

expect second_at(250.0, 1000.0) == 60 and second_at(-5.0, 1000.0) == 0
expect second_at(2000.0, 1000.0) == 240 and across(60) == 25.0

test "a trace and its bad columns are drawn from the monitor's own gauge" {
  readings =
    [500, 250, 1000].map(battery => Readings { battery, temperature: 0, pointing: 0, signal: 0 })
  expect trace(readings, :low_battery) == "M0 36.0L1 50.0L2 8.0"
  expect trace(readings, :too_hot, from: 1) == "M1 41.6L2 41.6"
  expect bad_columns(readings, :low_battery) == "M1 47.2V50.0h-1V47.2z"
}
