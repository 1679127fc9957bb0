// What the probe measures, and the limit that each monitor holds a reading to. Readings are whole
// tenths, so that a flight comes out exactly the same every time that it's flown.
import ./alarms { Alarm }

pub table Gauge | label: Str       | symbol: Str | low: Int | high: Int {
  battery       | "Battery"        | "%"         | 0        | 1000
  temperature   | "Temperature"    | " °C"       | -400     | 600
  pointing      | "Pointing error" | "°"         | 0        | 400
  signal        | "Signal"         | "%"         | 0        | 1000
}

pub fn Gauge.bounded(self, tenths: Int) -> Int { tenths.clamp(@low, @high) }

pub fn Gauge.show(self, tenths: Int) -> Text {
  sign = if tenths < 0 { "−" } else { "" }
  "{sign}{tenths.abs() / 10}.{tenths.abs() % 10}{@symbol}"
}

pub data Readings { battery: Int, temperature: Int, pointing: Int, signal: Int }

pub fn Readings.of(self, gauge: Gauge) -> Int {
  match gauge {
    :battery => @battery
    :temperature => @temperature
    :pointing => @pointing
    :signal => @signal
  }
}

pub type Direction = below | above

// A reading is bad when it's on the `bad` side of `tenths`. One that's right on the limit is good.
pub data Limit { gauge: Gauge, bad: Direction, tenths: Int }

pub table limit_of(alarm: Alarm) -> Limit {
  :low_battery => Limit { gauge: :battery, bad: :below, tenths: 300 }
  :too_hot     => Limit { gauge: :temperature, bad: :above, tenths: 350 }
  :too_cold    => Limit { gauge: :temperature, bad: :below, tenths: 50 }
  :off_target  => Limit { gauge: :pointing, bad: :above, tenths: 40 }
  :no_signal   => Limit { gauge: :signal, bad: :below, tenths: 400 }
}

pub fn Limit.describe(self) -> Text { "{@bad.name} {@tenths / 10}{@gauge.symbol}" }

pub fn Readings.is_bad(self, alarm: Alarm) -> Bool {
  limit = limit_of(alarm)
  reading = @of(limit.gauge)
  if limit.bad == :below { reading < limit.tenths } else { reading > limit.tenths }
}

pub fn Readings.bad(self) -> List<Alarm> {
  claim every alarm: Alarm { result.has(alarm) == @is_bad(alarm) }

  Alarm.all.filter(alarm => @is_bad(alarm))
}

expect Gauge.temperature.show(-5) == "−0.5 °C" and Gauge.battery.show(1000) == "100.0%"
expect Readings { battery: 300, temperature: 50, pointing: 40, signal: 400 }.bad().is_empty()
expect Readings { battery: 300, temperature: 350, pointing: 40, signal: 400 }.bad().is_empty()

expect Readings { battery: 299, temperature: 351, pointing: 0, signal: 399 }.bad()
  == [Alarm.low_battery, Alarm.too_hot, Alarm.no_signal]

expect Readings { battery: 900, temperature: 49, pointing: 41, signal: 900 }.bad()
  == [Alarm.too_cold, Alarm.off_target]
