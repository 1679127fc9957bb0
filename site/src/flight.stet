// Flies a script from launch to the end, and keeps a frame of every second.
import ./alarms { Alarm }
import ./craft { Craft }
import ./equipment { Unit }
import ./monitor { Setting }
import ./pair { Pair }
import ./protection { Deed, Protection }
import ./script { Command, Script, Second, flight_seconds }
import ./sequencer { Run, Trip }

pub data MonitorState { setting: Setting, count: Int }

// How things stood at the end of one second.
pub data Frame {
  craft: Craft,
  monitors: List<MonitorState>,
  pairs: [Pair; 3],
  waiting: List<Trip>,
  deed: Deed?,
}

pub fn Frame.monitor(self, alarm: Alarm) -> MonitorState { @monitors[Int(alarm)] }

pub fn Frame.is_marked(self, unit: Unit) -> Bool { @pairs[Int(unit.kind)].is_marked(unit.side) }

// What the probe is doing with a unit, whatever its real health.
pub table Duty | label: Str {
  in_use       | "In use"
  switched_off | "Switched off"
  spare        | "Spare"
  marked       | "Marked failed"
}

pub fn Frame.duty_of(self, unit: Unit) -> Duty {
  if @is_marked(unit) { return :marked }
  if @pairs[Int(unit.kind)].active != unit.side { return :spare }
  if @craft.is_powered(unit) and not @craft.is_shut_down() { :in_use } else { :switched_off }
}

pub type Flight { pub readonly frames: List<Frame>, pub readonly runs: List<Run> }

// The flight ends early if the battery runs out.
pub fn fly(script: Script) -> Flight {
  // These are the mission's rules again, about the very frames and runs that the console draws.
  claim every run in result.runs {
    every second in run.trip.at - run.trip.wait + 1..=run.trip.at {
      0 <= second < result.frames.size
        and result.frames[second].craft.readings.is_bad(run.trip.alarm)
    }
  }

  claim every later in 0..result.runs.size {
    every earlier in 0..later { result.runs[earlier].end <= result.runs[later].start }
  }

  claim every i, run in result.runs {
    if run.was_interrupted() {
      i + 1 < result.runs.size
        and result.runs[i + 1].start == run.end
        and result.runs[i + 1].priority() > run.priority()
    }
  }

  var craft = Craft(), protection = Protection(), frames = List<Frame>()
  for second in 0..=flight_seconds {
    invariant frames.size == protection.sequencer.now and was_told_the_truth(protection, frames)

    if second > 0 { craft.advance() }
    if craft.is_shut_down() {
      frames.push(frame_of(craft, protection, none))
      break
    }

    deed = protection.tick(craft.readings.bad())
    if deed is some(done) { craft.obey(done) }
    for entry in script.entries {
      if entry.at != second { continue }
      disturb(edit craft, entry.command)
      configure(edit protection, entry.command)
    }

    frames.push(frame_of(craft, protection, deed))
  }

  Flight { frames, runs: protection.sequencer.runs }
}

spec fn was_told_the_truth(protection: Protection, frames: [Frame]) -> Bool {
  every alarm: Alarm {
    every second, frame in frames {
      protection.monitors[Int(alarm)].readings[second] == frame.craft.readings.is_bad(alarm)
    }
  }
}

// Carries out the commands that are about the hardware.
pub fn disturb(edit craft: Craft, command: Command) {
  match command {
    :inject(unit, fault) => craft.inject(unit, fault)
    :repair(unit) => craft.repair(unit)
    :enter(hazard) => craft.enter(hazard)
    :restore(_) | :set_wait(_, _) | :set_enabled(_, _) => {}
  }
}

fn configure(edit protection: Protection, command: Command) {
  match command {
    :restore(unit) => protection.restore(unit)
    :set_wait(alarm, wait) => protection.set_wait(alarm, wait)
    :set_enabled(alarm, is_enabled) => protection.set_enabled(alarm, is_enabled)
    :inject(_, _) | :repair(_) | :enter(_) => {}
  }
}

fn frame_of(craft: Craft, protection: Protection, deed: Deed?) -> Frame {
  Frame {
    craft,
    monitors: protection.monitors.map(it => MonitorState { setting: it.setting, count: it.count }),
    pairs: protection.pairs,
    waiting: protection.sequencer.waiting,
    deed,
  }
}

pub fn Flight.last_second(self) -> Second { @frames.size - 1 }

pub fn Flight.ends_in_shutdown(self) -> Bool { @frames[@last_second()].craft.is_shut_down() }

// The position in `runs` of the recovery that has the probe at this second.
pub fn Flight.running_at(self, second: Int) -> Size? {
  @runs.find_where(run => run.start <= second < run.end)
}
