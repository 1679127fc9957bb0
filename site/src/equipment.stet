// The probe carries two of everything that matters, and uses one of each at a time.

pub table Kind | label: Str {
  radio        | "Radio"
  heater       | "Heater"
  sensor       | "Sensor"
}

pub table Side | label: Str {
  a            | "A"
  b            | "B"
}

pub table other_than(side: Side) -> Side {
  :a => :b
  :b => :a
}

pub data Unit { kind: Kind, side: Side }

pub fn Unit.label(self) -> Text { "{@kind.label} {@side.label}" }
