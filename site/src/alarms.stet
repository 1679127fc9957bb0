// The probe's five monitors, and the recovery sequence that each one launches.
import ./equipment { Kind }
import ./monitor { Wait }

pub type Length = Int where 1 <= it <= 60

// A higher number is a higher priority. `length` is how many seconds the recovery takes.
pub table Alarm | label: Str    | recovery: Str | priority: Int | usual_wait: Wait | length: Length {
  low_battery   | "Low battery" | "Shed loads"  | 4             | 3                | 26
  too_hot       | "Too hot"     | "Cool down"   | 3             | 4                | 18
  too_cold      | "Too cold"    | "Swap heater" | 3             | 4                | 12
  off_target    | "Off target"  | "Swap sensor" | 2             | 4                | 22
  no_signal     | "No signal"   | "Swap radio"  | 1             | 6                | 14
}

// `retire` marks the pair's active unit failed, and `switch_on` powers whichever is then active.
pub type Action = switch_off(Kind) | retire(Kind) | switch_on(Kind) | sweep

// `at` is in seconds from the start of the recovery.
pub data Step { at: Int, action: Action }

fn step(at: Int, action: Action) -> Step { Step { at, action } }

// Each sequence is sensible alone. Most of them switch off something that another monitor watches.
pub fn steps_of(alarm: Alarm) -> List<Step> {
  match alarm {
    :low_battery => [
      step(0, :switch_off(:radio)),
      step(1, :switch_off(:heater)),
      step(22, :switch_on(:heater)),
      step(24, :switch_on(:radio)),
    ]
    :too_hot => [
      step(0, :switch_off(:heater)),
      step(3, :retire(:heater)),
      step(16, :switch_on(:heater)),
    ]
    :too_cold => [
      step(0, :switch_off(:heater)),
      step(2, :retire(:heater)),
      step(3, :switch_on(:heater)),
    ]
    // The thrusters need the heater's share of the power while they sweep the sky for stars.
    :off_target => [
      step(0, :switch_off(:sensor)),
      step(1, :switch_off(:heater)),
      step(2, :retire(:sensor)),
      step(4, :switch_on(:sensor)),
      step(5, :sweep),
      step(21, :switch_on(:heater)),
    ]
    :no_signal => [
      step(0, :switch_off(:radio)),
      step(3, :retire(:radio)),
      step(6, :switch_on(:radio)),
    ]
  }
}

// What a recovery does this many seconds after it starts.
pub fn action_at(alarm: Alarm, seconds: Int) -> Action? {
  claim every step in steps_of(alarm) {
    if step.at == seconds { result == step.action }
  }

  claim if every step in steps_of(alarm) { step.at != seconds } { result is none }

  steps_of(alarm).first_where(it => it.at == seconds)?.action
}

test "a recovery's steps are in order, one to a second, and all within its length" {
  for alarm in Alarm.all {
    times = steps_of(alarm).map(it => it.at) + [alarm.length]
    expect times[0] == 0
    for i in 1..times.size { expect times[i - 1] < times[i] }
  }
}
