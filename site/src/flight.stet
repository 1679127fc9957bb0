// Flies a script from launch to the end, and keeps a frame of every second.
import ./alarms { Alarm }
import ./craft { Craft }
import ./equipment { Kind, Unit }
import ./monitor { Setting }
import ./pair { Pair }
import ./protection { Deed, Protection, action_of, has_mark, suits }
import ./script {
  Command, Entry, Script, Second, changed_at, faults_go_by_seconds, flight_seconds, left_at,
  settings_go_by_seconds, settings_start_as_usual, units_start_sound,
}
import ./sequencer {
  Fate, Request, Run, Sequencer, ends_with_the_runs, has_interruption, is_due, is_served,
  keeps_the_past, keeps_the_runs,
}

part proofs/flight

pub data MonitorState { setting: Setting, count: Int }

// How things stood at the end of one second.
pub data Frame {
  craft: Craft,
  monitors: List<MonitorState>,
  pairs: [Pair; 3],
  waiting: List<Request>,
  deed: Deed?,
}

pub fn Frame.monitor(self, alarm: Alarm) -> MonitorState { @monitors[Int(alarm)] }

pub fn Frame.is_marked(self, unit: Unit) -> Bool { @pairs[Int(unit.kind)].is_marked(unit.side) }

// What the probe is doing with a unit, whatever its real health.
pub table Duty | label: Str {
  in_use       | "In use"
  switched_off | "Switched off"
  spare        | "Spare"
  marked       | "Marked failed"
}

pub fn Frame.duty_of(self, unit: Unit) -> Duty {
  if @is_marked(unit) { return :marked }
  if @pairs[Int(unit.kind)].active != unit.side { return :spare }
  if @craft.is_powered(unit) and not @craft.is_shut_down() { :in_use } else { :switched_off }
}

// Only `fly` makes one. These are the mission's rules again, about the very frames and runs that
// the console draws, and the findings are proved from them.
pub type Flight {
  pub readonly script: Script,
  pub readonly frames: List<Frame>,
  pub readonly runs: List<Run>,
  // Every trip and request by hand, with what became of it.
  pub readonly fates: List<Fate>,
}
  // It lasts the full time, unless the battery runs out, and then that's its last frame.
  claim 1 <= @frames.size <= flight_seconds + 1
  claim @frames.size == flight_seconds + 1 or @frames[@frames.size - 1].craft.is_shut_down()
  claim every second in 0..@frames.size - 1 { not @frames[second].craft.is_shut_down() }
  // A recovery starts after the launch, and not before it's called for.
  claim every run in @runs { 0 < run.request.earliest_start() <= run.start < @frames.size }
  // Every trip follows a full run of bad readings, which began after the launch.
  claim every run in @runs {
    if run.request.origin is :trip(wait) {
      wait <= run.request.at and every second in run.request.at - wait + 1..=run.request.at {
        0 <= second < @frames.size and @frames[second].craft.readings.is_bad(run.request.alarm)
      }
    }
  }
  // That run is as long as the reviewers had asked for, and they had the monitor enabled from its
  // first reading until the recovery started.
  claim every run in @runs {
    if run.request.origin is :trip(wait) {
      wait == @script.setting_for(run.request.at, run.request.alarm).wait
        and every second in run.request.at - wait + 1..=run.start {
          @script.setting_for(second, run.request.alarm).is_enabled
        }
    }
  }
  // Any other recovery is one that a line of the script asked for.
  claim every run in @runs { is_asked_for(run.request, @script) }
  // The same goes for a request that's queued, even if it never gets its turn.
  claim every second, frame in @frames {
    every request in frame.waiting { is_rightly_queued(request, @script, @frames, second) }
  }
  claim every fate in @fates {
    is_rightly_queued(fate.request, @script, @frames, fate.request.at)
  }
  // Each recovery is the fate of its own request, and of no other.
  claim ends_with_the_runs(@fates, @runs)
  // Each line that asks for a recovery joins the queue, if the probe is alive to hear it. From the
  // next second it waits only behind its equal or better, whatever is done to its monitor.
  claim every second, frame in @frames { hears_the_script(frame, @script, second) }
  claim every second in 1..@frames.size {
    serves_by_hand(@frames[second], @frames[second - 1].waiting, @runs, second)
  }
  // Only one runs at a time, and only a higher priority cuts it short.
  claim every run in @runs { run.start < run.end <= run.start + run.request.alarm.length }
  claim every later in 0..@runs.size {
    every earlier in 0..later { @runs[earlier].end <= @runs[later].start }
  }
  claim every i, run in @runs {
    if run.was_interrupted() {
      i + 1 < @runs.size
        and @runs[i + 1].start == run.end
        and @runs[i + 1].priority() > run.priority()
    }
  }
  // Each second's deed is the step that's due from the recovery that has the probe.
  claim every second, frame in @frames { does_what_is_due(frame, @runs, second) }
  // The hardware does that deed, and an interruption stops a sweep. Nothing else works a switch or
  // the thrusters.
  claim every second in 1..@frames.size {
    is_interrupted = has_interruption(@runs, second)
    @frames[second].craft.has_done_just(
      @frames[second].deed,
      is_interrupted,
      @frames[second - 1].craft,
    )
  }
  // Once a recovery is interrupted, the thrusters do nothing more for it. If they fire again, it's
  // for a sweep that was begun since.
  claim every run in @runs {
    if run.was_interrupted() { sweeps_only_afresh(@frames, run.end) }
  }
  // A second's readings follow from the second before, so its own deed and commands can't alter
  // them.
  claim every second in 1..@frames.size {
    @frames[second].craft.reads_as_due_after(@frames[second - 1].craft)
  }
  // Each pair always has an available unit, which is the one that it uses.
  claim every frame in @frames {
    every kind: Kind {
      not frame.is_marked(Unit { kind, side: frame.pairs[Int(kind)].active })
    }
  }
  // A failed mark appears only by that second's deed, and goes only by a reviewer's command.
  claim @frames[0].deed is none and every unit: Unit { not @frames[0].is_marked(unit) }
  claim every second in 1..@frames.size {
    accounts_for_marks(@frames[second], @frames[second - 1].pairs, @script, second)
  }
  // A unit is dead or shorted just when the script has made it so.
  claim every second in 0..@frames.size - 1 {
    has_the_faults(@frames[second].craft, @script, second + 1)
  }

pub spec fn has_the_faults(craft: Craft, script: Script, second: Int) -> Bool {
  opaque

  every unit: Unit {
    craft.lasting_fault(unit) == script.lasting_fault(unit, second)
  }
}

spec fn sweeps_only_afresh(frames: [Frame], from: Int) -> Bool {
  opaque

  every second in from..frames.size {
    if frames[second].craft.is_sweeping() {
      any begun in from..=second { frames[begun].deed == Deed.swept }
    }
  }
}

spec fn accounts_for_marks(frame: Frame, before: [Pair; 3], script: Script, second: Int) -> Bool {
  opaque

  suits(frame.deed, before) and every unit: Unit {
    is_cleared = script.restores(unit, second) and not frame.craft.is_shut_down()
    frame.is_marked(unit)
      == ((has_mark(before, unit) or frame.deed == Deed.marked(unit)) and not is_cleared)
  }
}

spec fn is_asked_for(request: Request, script: Script) -> Bool {
  if request.is_by_hand() { script.runs_by_hand(request.alarm, request.at) }
}

spec fn hears_the_script(frame: Frame, script: Script, second: Int) -> Bool {
  opaque

  frame.craft.is_shut_down() or every alarm: Alarm {
    if script.runs_by_hand(alarm, second) {
      frame.waiting.has(Request { alarm, at: second, origin: :by_hand })
    }
  }
}

spec fn serves_by_hand(frame: Frame, asked: [Request], runs: [Run], second: Int) -> Bool {
  opaque

  frame.craft.is_shut_down() or every request in asked {
    if request.is_by_hand() { is_served(request, frame.waiting, runs, second) }
  }
}

spec fn is_rightly_queued(request: Request, script: Script, frames: [Frame], now: Int) -> Bool {
  opaque

  :trip(wait) = request.origin else return request.at <= now and is_asked_for(request, script)
  first = request.at - wait + 1
  0 <= first
    and request.at <= now < frames.size
    and wait == script.setting_for(request.at, request.alarm).wait
    and (every second in first..=request.at { frames[second].craft.readings.is_bad(request.alarm) })
    and every second in first..=now { script.setting_for(second, request.alarm).is_enabled }
}

spec fn does_what_is_due(frame: Frame, runs: [Run], second: Int) -> Bool {
  if frame.craft.is_shut_down() { return frame.deed is none }
  is_due(action_of(frame.deed), runs, second)
}

pub fn fly(script: Script) -> Flight {
  claim never panics
  claim result.script == script

  var craft = Craft(), protection = Protection(), frames = List<Frame>()
  proof settings_start_as_usual(script)
  proof units_start_sound(script)
  for second in 0..=flight_seconds {
    invariant frames.size == second and protection.sequencer.now == second
    invariant was_told_the_truth(protection, frames) and was_set_by(script, protection)
    invariant every frame in frames { not frame.craft.is_shut_down() }
    invariant if frames.last() is some(last) {
      last.craft == craft
        and last.pairs == protection.pairs
        and is_launch(frames[0])
        and last.waiting == protection.sequencer.waiting
    } else {
      craft.readings == Craft().readings
        and every unit: Unit { not has_mark(protection.pairs, unit) }
    }

    invariant obeys(frames, protection.sequencer.runs)
    invariant is_unbroken(frames, protection.sequencer.runs, script)
    invariant queues_rightly(frames, script) and has_the_faults(craft, script, second)
    invariant every past, frame in frames { has_the_faults(frame.craft, script, past + 1) }
    invariant was_asked_by(script, protection.sequencer)
    invariant every past, frame in frames { hears_the_script(frame, script, past) }
    invariant serves_all_by_hand(frames, protection.sequencer.runs)

    spec earlier = frames
    spec before = protection.sequencer
    frames.push(fly_second(edit craft, edit protection, script, second))
    proof queue_stays_right(earlier, frames, protection, script)
    proof service_goes_on(earlier, frames, before, protection.sequencer)
    if craft.is_shut_down() { break }
  }

  proof runs_are_warranted(frames, protection, script)
  proof interruptions_stop_sweeps(frames, protection.sequencer, script)
  fates = protection.sequencer.fates(frames.size - 1)
  proof fates_are_warranted(fates, frames, protection, script)
  Flight { script, frames, runs: protection.sequencer.runs, fates }
}

// The readings come first, then what the protection does about them, and last the commands.
fn fly_second(
  edit craft: Craft,
  edit protection: Protection,
  script: Script,
  second: Int,
) -> Frame {
  proved require protection.sequencer.now == second and was_set_by(script, protection)
  proved require has_the_faults(craft, script, second)
  proved require was_asked_by(script, protection.sequencer)
  claim was_asked_by(script, protection.sequencer) and hears_the_script(result, script, second)
  claim serves_by_hand(result, old protection.sequencer.waiting, protection.sequencer.runs, second)
  claim keeps_the_runs(protection.sequencer, old protection.sequencer)
  claim result.craft == craft and result.pairs == protection.pairs
  claim craft.is_shut_down() or has_the_faults(craft, script, second + 1)
  claim result.waiting == protection.sequencer.waiting and was_set_by(script, protection)
  claim accounts_for_marks(result, old protection.pairs, script, second)
  claim does_what_is_due(result, protection.sequencer.runs, second)
  claim keeps_the_past(protection.sequencer, old protection.sequencer)
  claim if second == 0 {
    craft.readings == old craft.readings
  } else {
    craft.has_done_just(result.deed, has_interruption(protection.sequencer.runs, second), old craft)
      and craft.reads_as_due_after(old craft)
  }

  claim if craft.is_shut_down() {
    protection == old protection
  } else {
    protection.sequencer.now == second + 1 and every alarm: Alarm {
      protection.monitors[Int(alarm)].readings
        == old protection.monitors[Int(alarm)].readings + [craft.readings.is_bad(alarm)]
    }
  }

  if second > 0 { craft.advance() }
  if craft.is_shut_down() { return frame_of(craft, protection, none) }

  deed = protection.tick(craft.readings.bad())
  if has_interruption(protection.sequencer.runs, second) { craft.stop_sweep() }
  if deed is some(done) { craft.obey(done) }
  disturb(edit craft, script, second)
  configure(edit protection, script, second)
  proof settings_go_by_seconds(script, second)
  proof faults_go_by_seconds(script, second)
  frame_of(craft, protection, deed)
}

// Carries out this second's commands that are about the hardware.
pub fn disturb(edit craft: Craft, script: Script, second: Int) {
  claim craft.readings == old craft.readings and craft.is_switched_like(old craft)
  claim every unit: Unit {
    craft.lasting_fault(unit)
      == left_at(second, script.entries, (old craft).lasting_fault(unit), unit)
  }

  for entry in script.entries {
    if entry.at != second { continue }
    match entry.command {
      :inject(unit, fault) => craft.inject(unit, fault)
      :repair(unit) => craft.repair(unit)
      :enter(hazard) => craft.enter(hazard)
      :restore(_) | :set_wait(_, _) | :set_enabled(_, _) | :run_by_hand(_) => {}
    }
  }
}

// Carries out the rest of this second's commands.
fn configure(edit protection: Protection, script: Script, second: Int) {
  proved require protection.sequencer.now == second + 1
  claim protection.sequencer.now == old protection.sequencer.now
  claim protection.sequencer.runs == old protection.sequencer.runs
  claim every alarm: Alarm {
    protection.monitors[Int(alarm)].readings == old protection.monitors[Int(alarm)].readings
      and protection.monitors[Int(alarm)].settings == old protection.monitors[Int(alarm)].settings
  }

  claim every alarm: Alarm {
    protection.monitors[Int(alarm)].setting
      == changed_at(second, script.entries, old protection.monitors[Int(alarm)].setting, alarm)
  }

  claim every unit: Unit {
    has_mark(protection.pairs, unit)
      == (has_mark(old protection.pairs, unit) and not script.restores(unit, second))
  }

  claim gains_just(
    protection.sequencer.waiting,
    old protection.sequencer.waiting,
    script.entries,
    second,
  )

  for i, entry in script.entries {
    invariant gains_just(
      protection.sequencer.waiting,
      old protection.sequencer.waiting,
      script.entries[..i],
      second,
    )

    // The marks that have gone are those that the commands so far have cleared.
    invariant every unit: Unit {
      has_mark(protection.pairs, unit)
        == (has_mark(old protection.pairs, unit) and not any done in script.entries[..i] {
          done.at == second and done.command == Command.restore(unit)
        })
    }

    invariant every alarm: Alarm {
      protection.monitors[Int(alarm)].setting == changed_at(
        second,
        script.entries[..i],
        old protection.monitors[Int(alarm)].setting,
        alarm,
      )
    }

    if entry.at != second { continue }
    match entry.command {
      :restore(unit) => protection.restore(unit)
      :set_wait(alarm, wait) => protection.set_wait(alarm, wait)
      :set_enabled(alarm, is_enabled) => protection.set_enabled(alarm, is_enabled)
      :run_by_hand(alarm) => protection.run_by_hand(alarm)
      :inject(_, _) | :repair(_) | :enter(_) => {}
    }
  }
}

fn frame_of(craft: Craft, protection: Protection, deed: Deed?) -> Frame {
  claim result.craft == craft and result.deed == deed and result.pairs == protection.pairs
  claim result.waiting == protection.sequencer.waiting

  Frame {
    craft,
    monitors: protection.monitors.map(it => MonitorState { setting: it.setting, count: it.count }),
    pairs: protection.pairs,
    waiting: protection.sequencer.waiting,
    deed,
  }
}

pub fn Flight.last_second(self) -> Second { @frames.size - 1 }

pub fn Flight.ends_in_shutdown(self) -> Bool { @frames[@last_second()].craft.is_shut_down() }

// Whether the probe is alive to carry out this second's commands.
pub fn Flight.has_power_at(self, second: Second) -> Bool {
  claim result == (second < @frames.size and not @frames[second].craft.is_shut_down())

  second < @last_second() or not @ends_in_shutdown()
}

// The position in `runs` of the recovery that has the probe at this second.
pub fn Flight.running_at(self, second: Int) -> Size? {
  @runs.find_where(run => run.start <= second < run.end)
}

// What became of this request, or none if it was never made.
pub fn Flight.fate_of(self, request: Request) -> Fate? {
  claim (result is some(fate) and fate.run is not none)
    == any run in @runs { run.request == request }

  @fates.last_where(fate => fate.request == request)
}

// The position of the recovery that cut this one short, if one did.
pub fn Flight.interrupter_of(self, position: Size) -> Size? {
  require position < @runs.size

  if @runs[position].was_interrupted() { position + 1 } else { none }
}

// The position of the recovery that this one cut short, if it did.
pub fn Flight.victim_of(self, position: Size) -> Size? {
  require position < @runs.size
  claim every i, run in @runs {
    (result == i) == (run.was_interrupted() and run.end == @runs[position].start)
  }

  if position > 0 and @interrupter_of(position - 1) == position { position - 1 } else { none }
}
