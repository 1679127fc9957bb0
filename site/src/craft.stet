// The probe's hardware, as it really is. Its parts lean on each other: the sensor aims the dish and
// the solar wings, the wings feed the heater, and the heater keeps the sensor from going blind.
import ./equipment { Kind, Side, Unit }
import ./gauges { Gauge, Readings }
import ./protection { Deed }

pub const glitch_seconds = 10
const sweep_seconds = 10

// A glitch stops a unit for a while, and passes by itself. A shorted unit works, but draws far too
// much power, and a shorted heater also ignores its thermostat.
pub table Fault | label: Str {
  glitch        | "Glitch"
  dead          | "Dead"
  short         | "Short"
}

// Trouble from outside, which is no unit's fault.
pub table Hazard | label: Str    | seconds: Int {
  eclipse        | "Eclipse"     | 60
  noise          | "Solar noise" | 15
}

// Temperatures are in tenths of a degree.
const thermostat = 200
const cooling = 13
const sensor_blind_below = -100

// Pointing errors are in tenths of a degree.
const best_pointing = 5

// Power is in tenths of a percent of the battery, each second.
const full_sunlight = 12
const computer_load = 3
const sweep_load = 6
const short_load = 26

table load_of(kind: Kind) -> Int {
  :radio  => 2
  :heater => 3
  :sensor => 1
}

data Condition { lasting: Fault? = none, glitch_left: Size = 0 }

pub type Craft {
  pub readonly readings: Readings = Readings {
    battery: 600,
    temperature: thermostat,
    pointing: best_pointing,
    signal: 975,
  },
  // Which unit of each kind has power, if either.
  powered: [Side?; 3] = [some(Side.a); 3],
  conditions: [[Condition; 2]; 3] = [[Condition {}; 2]; 3],
  hazards_left: [Size; 2] = [0; 2],
  sweep_left: Size = 0,
}
  claim is_on_scale(@readings)

spec fn is_on_scale(readings: Readings) -> Bool {
  Gauge.battery.low <= readings.battery <= Gauge.battery.high
    and Gauge.temperature.low <= readings.temperature <= Gauge.temperature.high
    and Gauge.pointing.low <= readings.pointing <= Gauge.pointing.high
    and Gauge.signal.low <= readings.signal <= Gauge.signal.high
}

pub fn Craft.new() -> Craft {
  claim every unit: Unit { result.lasting_fault(unit) is none }

  Craft {}
}

pub spec fn Craft.lasting_fault(self, unit: Unit) -> Fault? {
  @conditions[Int(unit.kind)][Int(unit.side)].lasting
}

pub fn Craft.is_powered(self, unit: Unit) -> Bool { @powered[Int(unit.kind)] == unit.side }

pub fn Craft.is_in(self, hazard: Hazard) -> Bool { @hazards_left[Int(hazard)] > 0 }

pub fn Craft.is_sweeping(self) -> Bool { @sweep_left > 0 }

pub fn Craft.is_sensor_frozen(self) -> Bool { @readings.temperature < sensor_blind_below }

pub fn Craft.is_shut_down(self) -> Bool { @readings.battery == 0 }

// A lasting fault is the one that counts, if the unit has a glitch as well.
pub fn Craft.fault_of(self, unit: Unit) -> Fault? {
  condition = @conditions[Int(unit.kind)][Int(unit.side)]
  if condition.lasting is none and condition.glitch_left > 0 { :glitch } else { condition.lasting }
}

pub fn Craft.is_working(self, kind: Kind) -> Bool {
  // A dead unit never works.
  claim every side: Side {
    unit = Unit { kind, side }
    if @is_powered(unit) and @lasting_fault(unit) == Fault.dead { not result }
  }

  side = @powered[Int(kind)] else return false
  condition = @conditions[Int(kind)][Int(side)]
  is_frozen = kind == :sensor and @is_sensor_frozen()
  condition.lasting != Fault.dead and condition.glitch_left == 0 and not is_frozen
}

fn Craft.is_shorting(self, kind: Kind) -> Bool {
  side = @powered[Int(kind)] else return false
  @fault_of(Unit { kind, side }) == Fault.short
}

pub fn Craft.inject(edit self, unit: Unit, fault: Fault) {
  // A dead unit takes no fault, so there's none to come back after its repair.
  claim if (old self).lasting_fault(unit) == Fault.dead { self == old self }

  edit condition = @conditions[Int(unit.kind)][Int(unit.side)]
  if condition.lasting == Fault.dead { return }
  if fault == :glitch { condition.glitch_left = glitch_seconds } else { condition.lasting = fault }
}

pub fn Craft.repair(edit self, unit: Unit) {
  @conditions[Int(unit.kind)][Int(unit.side)] = Condition {}
}

pub fn Craft.enter(edit self, hazard: Hazard) { @hazards_left[Int(hazard)] = hazard.seconds }

// Whether the switches and thrusters are as this deed leaves them, a second after `before`. An
// interruption in that second ends a sweep, and leaves the switches alone.
pub spec fn Craft.has_done_just(self, deed: Deed?, is_interrupted: Bool, before: Craft) -> Bool {
  opaque

  still_to_sweep = if is_interrupted { 0 } else { max(before.sweep_left - 1, 0) }
  @sweep_left == (if deed is some(:swept) { sweep_seconds } else { still_to_sweep })
    and every kind: Kind {
      @powered[Int(kind)] == match deed {
        some(:switched_off(target)) if target == kind => none
        some(:switched_on(unit)) if unit.kind == kind => some(unit.side)
        else => before.powered[Int(kind)]
      }
    }
}

pub spec fn Craft.is_switched_like(self, other: Craft) -> Bool {
  @powered == other.powered and @sweep_left == other.sweep_left
}

pub fn Craft.obey(edit self, deed: Deed) {
  claim @readings == old @readings

  match deed {
    :switched_off(kind) => @powered[Int(kind)] = none
    :switched_on(unit) => @powered[Int(unit.kind)] = unit.side
    :swept => @sweep_left = sweep_seconds
    :marked(_) | :kept(_) => {}
  }
}

pub fn Craft.stop_sweep(edit self) { @sweep_left = 0 }

// Lets one second pass.
pub fn Craft.advance(edit self) {
  claim @has_done_just(none, false, old self) and @reads_as_due_after(old self)
  claim every unit: Unit { @lasting_fault(unit) == (old self).lasting_fault(unit) }

  @readings = @next_readings()
  count_down(edit @sweep_left)
  for edit left in @hazards_left { count_down(edit left) }
  for edit pair in @conditions {
    for edit condition in pair { count_down(edit condition.glitch_left) }
  }
}

pub spec fn Craft.reads_as_due_after(self, before: Craft) -> Bool {
  @readings == before.next_readings()
}

fn Craft.next_readings(self) -> Readings {
  claim never panics
  claim is_on_scale(result)

  pointing = Gauge.pointing.bounded(@next_pointing())
  Readings {
    battery: Gauge.battery.bounded(@next_battery()),
    temperature: Gauge.temperature.bounded(@next_temperature()),
    pointing,
    signal: Gauge.signal.bounded(@signal_at(pointing)),
  }
}

fn count_down(edit seconds: Size) { seconds = max(seconds - 1, 0) }

// A battery that has run out never charges again.
fn Craft.next_battery(self) -> Int {
  if @is_shut_down() { 0 } else { @readings.battery + @sunlight() - @load() }
}

// The wings catch less light the further the probe is off target.
fn Craft.sunlight(self) -> Int {
  if @is_in(:eclipse) { return 0 }
  full_sunlight - full_sunlight * @readings.pointing / Gauge.pointing.high
}

fn Craft.load(self) -> Int {
  var total = computer_load + (if @is_sweeping() { sweep_load } else { 0 })
  for kind in Kind.all {
    if @powered[Int(kind)] is not none { total += load_of(kind) }
    if @is_shorting(kind) { total += short_load }
  }

  total
}

fn Craft.next_temperature(self) -> Int {
  now = @readings.temperature
  if not @is_working(:heater) { return now - cooling }
  if @is_shorting(:heater) { return now + 22 }
  if now > thermostat { max(now - cooling, thermostat) } else { min(now + 20, thermostat) }
}

fn Craft.next_pointing(self) -> Int {
  now = @readings.pointing
  if @is_sweeping() { return now + 12 }
  if @is_working(:sensor) { max(now - 30, best_pointing) } else { now + 7 }
}

fn Craft.signal_at(self, pointing: Int) -> Int {
  if not @is_working(:radio) { return 0 }
  1000 - pointing * 5 - (if @is_in(:noise) { 700 } else { 0 })
}
