// Decides which recovery has the probe. Its list of runs is what the console draws, so the rules
// are stated about that list.
import ./alarms { Action, Alarm, action_at }
import ./monitor { Wait }

// `wait` is what the monitor was set to when it tripped.
pub type Origin = trip(wait: Wait) | by_hand

// A call for a recovery, which a monitor or a reviewer made in the second `at`.
pub data Request { alarm: Alarm, at: Int, origin: Origin }

pub fn Request.is_by_hand(self) -> Bool { @origin == :by_hand }

// A reviewer's command comes at the end of its second, so it can't be answered until the next.
pub fn Request.earliest_start(self) -> Int {
  if @is_by_hand() { @at + 1 } else { @at }
}

// A run has the probe from `start` up to, but not including, `end`. Until it's interrupted, `end`
// is when it's due to finish.
pub data Run { request: Request, start: Size, end: Int }

pub fn Run.priority(self) -> Int { @request.alarm.priority }

pub fn Run.seconds_queued(self) -> Int { @start - @request.earliest_start() }

pub fn Run.was_interrupted(self) -> Bool { @end < @start + @request.alarm.length }

// What became of a request. It was queued until its recovery started, its monitor was switched off
// or the flight ended. `run` is that recovery's position in the list of runs, if it started.
pub data Fate { request: Request, queued_until: Int, run: Size? = none }

// A request by hand is in the queue for the second that it's made in, even if it needn't wait.
pub fn Fate.was_held_up(self) -> Bool { @run is none or @queued_until > @request.earliest_start() }

pub fn has_interruption(runs: [Run], second: Int) -> Bool {
  runs.any(run => run.end == second and run.was_interrupted())
}

// Whether this is the action that's due at this second. That's the step of the recovery that has
// the probe, and nothing if none has it. So an interrupted or queued recovery does nothing.
pub spec fn is_due(action: Action?, runs: [Run], second: Int) -> Bool {
  opaque

  (every run in runs {
    if run.start <= second < run.end { action == action_at(run.request.alarm, second - run.start) }
  }) and (action is none or any run in runs { run.start <= second < run.end })
}

pub type Sequencer {
  pub readonly now: Size = 0,
  pub readonly runs: List<Run> = [],
  // Requests that haven't had their turn, oldest first.
  pub readonly waiting: List<Request> = [],
  // The trips that were taken out of the queue when their monitors were switched off.
  pub readonly dropped: List<Fate> = [],
}
  // Only one recovery runs at a time.
  claim every later in 0..@runs.size {
    every earlier in 0..later { @runs[earlier].end <= @runs[later].start }
  }
  // A recovery runs for its whole length, unless one of higher priority takes over that second.
  claim every i, run in @runs {
    if run.was_interrupted() {
      i + 1 < @runs.size
        and @runs[i + 1].start == run.end
        and @runs[i + 1].priority() > run.priority()
    }
  }
  claim every run in @runs { run.start < run.end <= run.start + run.request.alarm.length }
  // No recovery starts before it's called for.
  claim every run in @runs { run.request.earliest_start() <= run.start < @now }
  claim every request in @waiting { request.earliest_start() <= @now }
  claim every fate in @dropped { fate.run is none and not fate.request.is_by_hand() }

pub fn Sequencer.new() -> Sequencer { Sequencer {} }

// The run that has the probe at `second`, which is this one or the one just past.
pub fn Sequencer.running_at(self, second: Int) -> Run? {
  last = try @runs.last()
  if last.end > second { last } else { none }
}

pub fn Sequencer.is_answering(self, alarm: Alarm) -> Bool {
  @running_at(@now)?.request.alarm == alarm or @waiting.any(request => request.alarm == alarm)
}

pub fn Sequencer.request(edit self, alarm: Alarm, wait: Wait) {
  @waiting.push(Request { alarm, at: @now, origin: :trip(wait) })
}

// Takes a reviewer's request from the second just past. Asking twice in one second is asking once.
pub fn Sequencer.request_by_hand(edit self, alarm: Alarm) {
  spec asked = Request { alarm, at: (old @now) - 1, origin: :by_hand }
  claim every it: Request { @waiting.has(it) == ((old @waiting).has(it) or it == asked) }
  claim @runs == old @runs and @now == old @now and @dropped == old @dropped

  request = Request { alarm, at: @now - 1, origin: :by_hand }
  if not @waiting.has(request) { @waiting.push(request) }
}

// Drops a trip that's waiting. A request by hand stays, and a recovery that has started carries on.
pub fn Sequencer.withdraw(edit self, alarm: Alarm) {
  claim @waiting == old @waiting.filter(it => it.alarm != alarm or it.is_by_hand())
  claim @runs == old @runs and @now == old @now
  claim every fate in @dropped { (old @dropped).has(fate) or (old @waiting).has(fate.request) }

  trips = @waiting.filter(it => it.alarm == alarm and not it.is_by_hand())
  @dropped.append(trips.map(request => Fate { request, queued_until: @now - 1 }))
  @waiting.retain(it => it.alarm != alarm or it.is_by_hand())
}

// Gives this second to the recovery that deserves it, and moves on to the next second.
pub fn Sequencer.dispatch(edit self) {
  // A request is never kept waiting by an idle probe, or by a recovery that it outranks.
  claim every request in @waiting {
    @running_at(old @now) is some(run) and run.priority() >= request.alarm.priority
  }

  // No request is lost or answered twice.
  claim is_permutation(@requests(), (old self).requests())

  claim @now == old @now + 1 and keeps_the_past(self, old self) and keeps_the_runs(self, old self)
  claim @dropped == old @dropped

  // A waiting request either starts or goes on waiting, and no other does.
  claim every request in old @waiting { @has(request) }
  claim every request in old @waiting { is_served(request, @waiting, @runs, old @now) }
  claim every request in @waiting { (old @waiting).has(request) }
  claim every i, run in @runs {
    if i < old @runs.size {
      run.request == (old @runs)[i].request and run.start == (old @runs)[i].start
    } else {
      run.start == old @now and (old @waiting).has(run.request)
    }
  }

  if most_urgent(@waiting) is some(next) and @may_start(@waiting[next].alarm) {
    request = @waiting.remove(next)
    if @runs.size > 0 {
      edit last = @runs[@runs.size - 1]
      last.end = min(last.end, @now)
    }

    @runs.push(Run { request, start: @now, end: @now + request.alarm.length })
  }

  @now += 1
}

// What was due in the past stays so, and no interruption there comes or goes.
pub spec fn keeps_the_past(after: Sequencer, before: Sequencer) -> Bool {
  every second in 0..before.now {
    has_interruption(after.runs, second) == has_interruption(before.runs, second)
      and every action: Action? {
        if is_due(action, before.runs, second) { is_due(action, after.runs, second) }
      }
  }
}

// The recoveries that had started are still there, and none has lost a second that's past.
pub spec fn keeps_the_runs(after: Sequencer, before: Sequencer) -> Bool {
  after.runs.size >= before.runs.size and every i, run in before.runs {
    after.runs[i].request == run.request
      and after.runs[i].start == run.start
      and after.runs[i].end >= min(run.end, before.now)
  }
}

// Whether this request starts in this second, or else goes on waiting behind its equal or better.
pub spec fn is_served(request: Request, waiting: [Request], runs: [Run], second: Int) -> Bool {
  opaque

  any run in runs {
    (run.request == request and run.start == second)
      or (waiting.has(request)
        and run.start <= second < run.end
        and run.priority() >= request.alarm.priority)
  }
}

// What's to be done in the second that has just been dispatched.
pub fn Sequencer.action(self) -> Action? {
  claim is_due(result, @runs, @now - 1)

  run = try @running_at(@now - 1)
  action_at(run.request.alarm, @now - 1 - run.start)
}

// What became of every request, in a flight that ended at `last_second`. Those that never got their
// turn come first, and then those of the runs, in order.
pub fn Sequencer.fates(self, last_second: Int) -> List<Fate> {
  claim ends_with_the_runs(result, @runs)
  claim every fate in result {
    @dropped.has(fate)
      or @waiting.has(fate.request)
      or any run in @runs { run.request == fate.request }
  }

  left_waiting = @waiting.map(request => Fate { request, queued_until: last_second })
  started = List.filled_by(@runs.size, position => {
    Fate { request: @runs[position].request, queued_until: @runs[position].start, run: position }
  })

  @dropped + left_waiting + started
}

// Each run has its own fate at the end of the list, and no other fate names a run.
pub spec fn ends_with_the_runs(fates: [Fate], runs: [Run]) -> Bool {
  unanswered = fates.size - runs.size
  unanswered >= 0
    and (every i in 0..unanswered { fates[i].run is none })
    and every position, run in runs {
      fate = fates[unanswered + position]
      fate.request == run.request and fate.queued_until == run.start and fate.run == position
    }
}

// Whether the request is waiting, or is the latest to have started.
pub spec fn Sequencer.has(self, request: Request) -> Bool {
  @waiting.has(request) or @runs.last()?.request == request
}

spec fn Sequencer.requests(self) -> [Request] { @runs.map(run => run.request) + @waiting }

fn Sequencer.may_start(self, alarm: Alarm) -> Bool {
  running = @running_at(@now) else return true
  alarm.priority > running.priority()
}

// Of two requests with the same priority, the older goes first.
fn most_urgent(waiting: [Request]) -> Size? {
  highest = try waiting.map(request => request.alarm.priority).max()
  waiting.find_where(request => request.alarm.priority == highest)
}
