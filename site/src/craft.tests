import ./alarms { Alarm }

fn unit_a(kind: Kind) -> Unit { Unit { kind, side: :a } }

fn after(take craft: Craft, seconds: Int) -> Craft {
  for _ in 0..seconds { craft.advance() }
  craft
}

fn with_fault(kind: Kind, fault: Fault) -> Craft {
  var craft = Craft()
  craft.inject(unit_a(kind), fault)
  craft
}

test "left alone, the probe charges up and holds steady" {
  expect after(Craft(), 300).readings
    == Readings { battery: 1000, temperature: 200, pointing: 5, signal: 975 }
}

test "a glitch costs exactly ten readings" {
  craft = with_fault(:radio, :glitch)
  expect after(craft, 1).readings.signal == 0 and after(craft, 10).readings.signal == 0
  expect after(craft, 11).readings.signal == 975
  expect after(craft, 11).fault_of(unit_a(:radio)) is none
}

test "a dead sensor lets the probe drift, until the dish and the wings are no use" {
  craft = with_fault(:sensor, :dead)
  expect after(craft, 20).readings.bad() == [Alarm.off_target, Alarm.no_signal]
  expect after(craft, 150).is_shut_down()
}

test "a dead heater blinds a healthy sensor" {
  craft = with_fault(:heater, :dead)
  expect after(craft, 23).is_working(:sensor) and not after(craft, 24).is_working(:sensor)
}

test "a shorted heater overheats and drains the battery, but only while it has power" {
  var craft = with_fault(:heater, :short)
  expect after(craft, 10).readings.temperature == 420 and after(craft, 10).readings.battery == 370
  craft.obey(:switched_on(Unit { kind: :heater, side: :b }))
  expect after(craft, 10).readings == after(Craft(), 10).readings
}

test "a glitch doesn't cure a lasting fault, and a repair does" {
  var craft = with_fault(:radio, :dead)
  craft.inject(unit_a(:radio), :glitch)
  expect craft.fault_of(unit_a(:radio)) == Fault.dead
  expect after(craft, 20).readings.signal == 0
  craft.repair(unit_a(:radio))
  expect after(craft, 1).readings.signal == 975
}

test "an eclipse stops the charging, and noise drowns a healthy radio" {
  var craft = Craft()
  craft.enter(:eclipse)
  craft.enter(:noise)
  expect after(craft, 15).readings.signal == 275 and after(craft, 16).readings.signal == 975
  expect after(craft, 60).readings.battery == 60 and after(craft, 61).readings.battery == 63
}

test "a battery that has run out stays flat, even once the short is gone" {
  var craft = after(with_fault(:radio, :short), 30)
  craft.repair(unit_a(:radio))
  expect craft.is_shut_down() and after(craft, 60).is_shut_down()
}
