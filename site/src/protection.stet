// The probe's fault protection: monitors, the sequencer and the pairs, working together. It's told
// only which readings are bad, and answers with what to do to the hardware.
import ./alarms { Action, Alarm }
import ./equipment { Kind, Unit, other_than }
import ./monitor { Monitor, Setting, Wait }
import ./pair { Pair }
import ./sequencer { Request, Sequencer, is_due, is_served, keeps_the_past, keeps_the_runs }

// What a step of a recovery came to. A unit is `kept` when it was to be marked failed, but is the
// last of its pair.
pub type Deed = switched_off(Kind) | switched_on(Unit) | swept | marked(Unit) | kept(Unit)

// The action that a deed carries out.
pub spec fn action_of(deed: Deed?) -> Action? {
  match try deed {
    :switched_off(kind) => :switch_off(kind)
    :switched_on(unit) => :switch_on(unit.kind)
    :swept => :sweep
    :marked(unit) | :kept(unit) => :retire(unit.kind)
  }
}

pub spec fn has_mark(pairs: [Pair; 3], unit: Unit) -> Bool {
  pairs[Int(unit.kind)].is_marked(unit.side)
}

// A deed is done to the unit that's in use, and gives it up only if its partner is available.
pub spec fn suits(deed: Deed?, pairs: [Pair; 3]) -> Bool {
  match deed {
    some(:switched_on(unit)) => unit.side == pairs[Int(unit.kind)].active
    some(:marked(unit)) | some(:kept(unit)) => unit.side == pairs[Int(unit.kind)].active
      and pairs[Int(unit.kind)].is_marked(other_than(unit.side)) == (deed is some(:kept(_)))
    else => true
  }
}

// The deed's mark is the only one that appears, and none goes.
pub spec fn marks_just(deed: Deed?, before: [Pair; 3], after: [Pair; 3]) -> Bool {
  every unit: Unit {
    has_mark(after, unit) == (has_mark(before, unit) or deed == Deed.marked(unit))
  }
}

pub type Protection {
  pub readonly monitors: [Monitor; 5],
  pub readonly pairs: [Pair; 3],
  pub readonly sequencer: Sequencer,
}
  claim every monitor in @monitors { monitor.readings.size == @sequencer.now }
  // Every trip, whether its recovery has started or is waiting, follows a full run of bad readings.
  claim every run in @sequencer.runs {
    is_earned(run.request, @monitors[Int(run.request.alarm)].readings)
  }
  claim every request in @sequencer.waiting {
    is_earned(request, @monitors[Int(request.alarm)].readings)
  }
  // Its monitor had that wait when it tripped, and was enabled until the recovery started.
  claim every run in @sequencer.runs {
    is_authorized(run.request, @monitors[Int(run.request.alarm)], run.start)
  }
  claim every request in @sequencer.waiting {
    is_authorized(request, @monitors[Int(request.alarm)], @sequencer.now - 1)
      and (request.is_by_hand() or @monitors[Int(request.alarm)].setting.is_enabled)
  }
  // A trip that was dropped had been earned too, and its monitor was enabled until it tripped.
  claim every fate in @sequencer.dropped {
    monitor = @monitors[Int(fate.request.alarm)]
    is_earned(fate.request, monitor.readings)
      and is_authorized(fate.request, monitor, fate.request.at)
  }

spec fn is_earned(request: Request, readings: [Bool]) -> Bool {
  :trip(wait) = request.origin else return true
  wait - 1 <= request.at < readings.size
    and every second in request.at - wait + 1..=request.at { readings[second] }
}

spec fn is_authorized(request: Request, monitor: Monitor, until: Int) -> Bool {
  :trip(wait) = request.origin else return true
  0 <= request.at < monitor.settings.size
    and monitor.settings[request.at].wait == wait
    and monitor.was_enabled(request.at - wait + 1, until)
}

pub fn Protection.new() -> Protection {
  claim every alarm: Alarm {
    result.monitors[Int(alarm)].setting == Setting { wait: alarm.usual_wait }
  }

  claim every unit: Unit { not has_mark(result.pairs, unit) }

  var monitors = [Monitor(1); 5]
  for alarm in Alarm.all { monitors[Int(alarm)].setting.wait = alarm.usual_wait }
  Protection { monitors, pairs: [Pair(); 3], sequencer: Sequencer() }
}

// Runs one second, in which the readings of the alarms in `bad` are out of limits.
pub fn Protection.tick(edit self, bad: [Alarm]) -> Deed? {
  claim @sequencer.now == old @sequencer.now + 1
  claim every alarm: Alarm {
    @monitors[Int(alarm)].readings == old @monitors[Int(alarm)].readings + [bad.has(alarm)]
  }

  claim every alarm: Alarm {
    @monitors[Int(alarm)].setting == old @monitors[Int(alarm)].setting
      and @monitors[Int(alarm)].settings
        == old @monitors[Int(alarm)].settings + [@monitors[Int(alarm)].setting]
  }

  // A monitor that has counted enough does trip, and its trip is started or queued.
  claim every alarm: Alarm {
    monitor = old @monitors[Int(alarm)]
    if is_counted(alarm, bad, monitor, old @sequencer)
        and monitor.count + 1 >= monitor.setting.wait {
      @sequencer.has(Request { alarm, at: old @sequencer.now, origin: :trip(monitor.setting.wait) })
    }
  }

  // A request that was waiting gets its turn if it can, and its monitor's count is cleared.
  claim every request in old @sequencer.waiting {
    is_served(request, @sequencer.waiting, @sequencer.runs, old @sequencer.now)
  }

  claim every request in old @sequencer.waiting { @monitors[Int(request.alarm)].count == 0 }

  // The probe never makes up a request by hand.
  claim every request in @sequencer.waiting {
    if request.is_by_hand() { (old @sequencer.waiting).has(request) }
  }

  claim every i, run in @sequencer.runs {
    if i >= old @sequencer.runs.size and run.request.is_by_hand() {
      (old @sequencer.waiting).has(run.request)
    }
  }

  // Whichever recovery marks a unit, the probe is left with the other one.
  claim if result is some(:marked(unit)) {
    @pairs[Int(unit.kind)].is_marked(unit.side)
      and not @pairs[Int(unit.kind)].is_marked(other_than(unit.side))
  }

  // What's done is the step that's due, and no mark changes but the one that it reports.
  claim suits(result, old @pairs) and marks_just(result, old @pairs, @pairs)
  claim is_due(action_of(result), @sequencer.runs, old @sequencer.now)
  claim keeps_the_past(@sequencer, old @sequencer) and keeps_the_runs(@sequencer, old @sequencer)

  watch(bad, edit @monitors, edit @sequencer)
  @sequencer.dispatch()
  carry_out(try @sequencer.action(), edit @pairs)
}

// Gives each monitor its reading, and queues the trips.
fn watch(bad: [Alarm], edit monitors: [Monitor; 5], edit sequencer: Sequencer) {
  proved require every monitor in monitors { monitor.readings.size == sequencer.now }
  claim sequencer.now == old sequencer.now and sequencer.runs == old sequencer.runs
  claim sequencer.dropped == old sequencer.dropped
  claim every alarm: Alarm {
    has_observed(bad.has(alarm), old monitors[Int(alarm)], monitors[Int(alarm)])
  }

  claim every request in old sequencer.waiting {
    sequencer.waiting.has(request) and monitors[Int(request.alarm)].count == 0
  }

  claim every request in sequencer.waiting {
    (old sequencer.waiting).has(request) or is_fresh(request, monitors[Int(request.alarm)])
  }

  claim every alarm: Alarm {
    monitor = old monitors[Int(alarm)]
    if is_counted(alarm, bad, monitor, old sequencer)
        and monitor.count + 1 >= monitor.setting.wait {
      sequencer.waiting.has(Request {
        alarm,
        at: sequencer.now,
        origin: :trip(monitor.setting.wait),
      })
    }
  }

  for alarm in Alarm.all {
    edit monitor = monitors[Int(alarm)]
    if monitor.observe(bad.has(alarm), sequencer.is_answering(alarm)) {
      sequencer.request(alarm, monitor.setting.wait)
    }
  }
}

spec fn is_counted(alarm: Alarm, bad: [Alarm], monitor: Monitor, sequencer: Sequencer) -> Bool {
  bad.has(alarm) and monitor.setting.is_enabled and not sequencer.is_answering(alarm)
}

spec fn has_observed(is_bad: Bool, before: Monitor, after: Monitor) -> Bool {
  after.readings == before.readings + [is_bad]
    and after.settings == before.settings + [before.setting]
    and after.setting == before.setting
}

// A trip that the monitor's latest reading has rightly set off.
spec fn is_fresh(request: Request, monitor: Monitor) -> Bool {
  request.at == monitor.readings.size - 1
    and monitor.setting.is_enabled
    and request.origin == :trip(monitor.setting.wait)
    and is_earned(request, monitor.readings)
    and is_authorized(request, monitor, request.at)
}

pub fn carry_out(action: Action, edit pairs: [Pair; 3]) -> Deed {
  claim action_of(result) == action
  claim suits(result, old pairs) and marks_just(result, old pairs, pairs)

  match action {
    :switch_off(kind) => :switched_off(kind)
    :switch_on(kind) => :switched_on(Unit { kind, side: pairs[Int(kind)].active })
    :sweep => :swept
    :retire(kind) => {
      unit = Unit { kind, side: pairs[Int(kind)].active }
      if pairs[Int(kind)].retire_active() { :marked(unit) } else { :kept(unit) }
    }
  }
}

pub fn Protection.set_wait(edit self, alarm: Alarm, wait: Wait) {
  @monitors[Int(alarm)].setting.wait = wait
}

pub fn Protection.set_enabled(edit self, alarm: Alarm, is_enabled: Bool) {
  claim if not is_enabled {
    every request in @sequencer.waiting { request.alarm != alarm or request.is_by_hand() }
  }

  @monitors[Int(alarm)].set_enabled(is_enabled)
  if not is_enabled { @sequencer.withdraw(alarm) }
}

// The monitor's count goes with its next reading, since it doesn't count while it's being answered.
pub fn Protection.run_by_hand(edit self, alarm: Alarm) { @sequencer.request_by_hand(alarm) }

pub fn Protection.restore(edit self, unit: Unit) { @pairs[Int(unit.kind)].restore(unit.side) }
