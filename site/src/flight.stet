// Flies a script from launch to the end, and keeps a frame of every second.
import ./alarms { Alarm }
import ./craft { Craft }
import ./equipment { Unit }
import ./monitor { Setting }
import ./pair { Pair }
import ./protection { Deed, Protection, action_of }
import ./script {
  Script, Second, changed_at, flight_seconds, settings_go_by_seconds, settings_start_as_usual,
}
import ./sequencer { Run, Trip, is_due }

pub data MonitorState { setting: Setting, count: Int }

// How things stood at the end of one second.
pub data Frame {
  craft: Craft,
  monitors: List<MonitorState>,
  pairs: [Pair; 3],
  waiting: List<Trip>,
  deed: Deed?,
}

pub fn Frame.monitor(self, alarm: Alarm) -> MonitorState { @monitors[Int(alarm)] }

pub fn Frame.is_marked(self, unit: Unit) -> Bool { @pairs[Int(unit.kind)].is_marked(unit.side) }

// What the probe is doing with a unit, whatever its real health.
pub table Duty | label: Str {
  in_use       | "In use"
  switched_off | "Switched off"
  spare        | "Spare"
  marked       | "Marked failed"
}

pub fn Frame.duty_of(self, unit: Unit) -> Duty {
  if @is_marked(unit) { return :marked }
  if @pairs[Int(unit.kind)].active != unit.side { return :spare }
  if @craft.is_powered(unit) and not @craft.is_shut_down() { :in_use } else { :switched_off }
}

// Only `fly` makes one. These are the mission's rules again, about the very frames and runs that
// the console draws, and the findings are proved from them.
pub type Flight {
  pub readonly script: Script,
  pub readonly frames: List<Frame>,
  pub readonly runs: List<Run>,
}
  // It lasts the full time, unless the battery runs out, and then that's its last frame.
  claim 1 <= @frames.size <= flight_seconds + 1
  claim @frames.size == flight_seconds + 1 or @frames[@frames.size - 1].craft.is_shut_down()
  claim every second in 0..@frames.size - 1 { not @frames[second].craft.is_shut_down() }
  // Every recovery follows a full run of bad readings, and nothing is bad at launch.
  claim every run in @runs { run.trip.wait <= run.trip.at <= run.start < @frames.size }
  claim every run in @runs {
    every second in run.trip.at - run.trip.wait + 1..=run.trip.at {
      0 <= second < @frames.size and @frames[second].craft.readings.is_bad(run.trip.alarm)
    }
  }
  // That run is as long as the reviewers had asked for, and they had the monitor enabled from its
  // first reading until the recovery started.
  claim every run in @runs {
    run.trip.wait == @script.setting_for(run.trip.at, run.trip.alarm).wait
  }
  claim every run in @runs {
    every second in run.trip.at - run.trip.wait + 1..=run.start {
      @script.setting_for(second, run.trip.alarm).is_enabled
    }
  }
  // The same goes for a trip that's queued, even if it never gets its turn.
  claim every second, frame in @frames {
    every trip in frame.waiting { is_rightly_queued(trip, @script, @frames, second) }
  }
  // Only one runs at a time, and only a higher priority cuts it short.
  claim every run in @runs { run.start < run.end <= run.start + run.trip.alarm.length }
  claim every later in 0..@runs.size {
    every earlier in 0..later { @runs[earlier].end <= @runs[later].start }
  }
  claim every i, run in @runs {
    if run.was_interrupted() {
      i + 1 < @runs.size
        and @runs[i + 1].start == run.end
        and @runs[i + 1].priority() > run.priority()
    }
  }
  // Each second's deed is the step that's due from the recovery that has the probe.
  claim every second, frame in @frames { does_what_is_due(frame, @runs, second) }
  // The hardware does that deed, and nothing else works a switch or the thrusters.
  claim every second in 1..@frames.size {
    @frames[second].craft.has_done_just(@frames[second].deed, @frames[second - 1].craft)
  }

spec fn is_rightly_queued(trip: Trip, script: Script, frames: [Frame], now: Int) -> Bool {
  first = trip.at - trip.wait + 1
  0 <= first
    and trip.at <= now < frames.size
    and trip.wait == script.setting_for(trip.at, trip.alarm).wait
    and (every second in first..=trip.at { frames[second].craft.readings.is_bad(trip.alarm) })
    and every second in first..=now { script.setting_for(second, trip.alarm).is_enabled }
}

spec fn does_what_is_due(frame: Frame, runs: [Run], second: Int) -> Bool {
  if frame.craft.is_shut_down() { return frame.deed is none }
  is_due(action_of(frame.deed), runs, second)
}

pub fn fly(script: Script) -> Flight {
  claim result.script == script

  var craft = Craft(), protection = Protection(), frames = List<Frame>()
  proof settings_start_as_usual(script)
  for second in 0..=flight_seconds {
    invariant frames.size == protection.sequencer.now and was_told_the_truth(protection, frames)
    invariant frames.size == second and was_set_by(script, protection)
    invariant every frame in frames { not frame.craft.is_shut_down() }
    invariant (if second == 0 { craft } else { frames[0].craft }).readings == Craft().readings
    invariant if second > 0 { frames[second - 1].craft == craft }
    invariant every past, frame in frames {
      is_due(action_of(frame.deed), protection.sequencer.runs, past)
    }

    invariant every past, frame in frames {
      every trip in frame.waiting { is_rightly_queued(trip, script, frames, past) }
    }

    invariant every past in 1..second {
      frames[past].craft.has_done_just(frames[past].deed, frames[past - 1].craft)
    }

    if second > 0 { craft.advance() }
    if craft.is_shut_down() {
      frames.push(frame_of(craft, protection, none))
      break
    }

    deed = protection.tick(craft.readings.bad())
    if deed is some(done) { craft.obey(done) }
    disturb(edit craft, script, second)
    configure(edit protection, script, second)
    proof settings_go_by_seconds(script, second)
    frames.push(frame_of(craft, protection, deed))
  }

  Flight { script, frames, runs: protection.sequencer.runs }
}

spec fn was_told_the_truth(protection: Protection, frames: [Frame]) -> Bool {
  every alarm: Alarm {
    every second, frame in frames {
      protection.monitors[Int(alarm)].readings[second] == frame.craft.readings.is_bad(alarm)
    }
  }
}

spec fn was_set_by(script: Script, protection: Protection) -> Bool {
  every alarm: Alarm {
    monitor = protection.monitors[Int(alarm)]
    monitor.setting == script.setting_for(protection.sequencer.now, alarm)
      and every second, setting in monitor.settings { setting == script.setting_for(second, alarm) }
  }
}

// Carries out this second's commands that are about the hardware.
pub fn disturb(edit craft: Craft, script: Script, second: Int) {
  claim craft.readings == old craft.readings and craft.is_switched_like(old craft)

  for entry in script.entries {
    if entry.at != second { continue }
    match entry.command {
      :inject(unit, fault) => craft.inject(unit, fault)
      :repair(unit) => craft.repair(unit)
      :enter(hazard) => craft.enter(hazard)
      :restore(_) | :set_wait(_, _) | :set_enabled(_, _) => {}
    }
  }
}

// Carries out the rest of this second's commands.
fn configure(edit protection: Protection, script: Script, second: Int) {
  claim protection.sequencer.now == old protection.sequencer.now
  claim protection.sequencer.runs == old protection.sequencer.runs
  claim every alarm: Alarm {
    protection.monitors[Int(alarm)].readings == old protection.monitors[Int(alarm)].readings
      and protection.monitors[Int(alarm)].settings == old protection.monitors[Int(alarm)].settings
  }

  claim every alarm: Alarm {
    protection.monitors[Int(alarm)].setting
      == changed_at(second, script.entries, old protection.monitors[Int(alarm)].setting, alarm)
  }

  for i, entry in script.entries {
    invariant every alarm: Alarm {
      protection.monitors[Int(alarm)].setting == changed_at(
        second,
        script.entries[..i],
        old protection.monitors[Int(alarm)].setting,
        alarm,
      )
    }

    if entry.at != second { continue }
    match entry.command {
      :restore(unit) => protection.restore(unit)
      :set_wait(alarm, wait) => protection.set_wait(alarm, wait)
      :set_enabled(alarm, is_enabled) => protection.set_enabled(alarm, is_enabled)
      :inject(_, _) | :repair(_) | :enter(_) => {}
    }
  }
}

fn frame_of(craft: Craft, protection: Protection, deed: Deed?) -> Frame {
  claim result.craft == craft and result.deed == deed and result.pairs == protection.pairs
  claim result.waiting == protection.sequencer.waiting

  Frame {
    craft,
    monitors: protection.monitors.map(it => MonitorState { setting: it.setting, count: it.count }),
    pairs: protection.pairs,
    waiting: protection.sequencer.waiting,
    deed,
  }
}

pub fn Flight.last_second(self) -> Second { @frames.size - 1 }

pub fn Flight.ends_in_shutdown(self) -> Bool { @frames[@last_second()].craft.is_shut_down() }

// The position in `runs` of the recovery that has the probe at this second.
pub fn Flight.running_at(self, second: Int) -> Size? {
  @runs.find_where(run => run.start <= second < run.end)
}
