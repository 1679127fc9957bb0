// What stays true while a flight is under way, and how the flight's rules follow from that.
part of flight

spec fn is_launch(frame: Frame) -> Bool {
  frame.craft.readings == Craft().readings
    and frame.deed is none
    and every unit: Unit { not frame.is_marked(unit) }
}

spec fn was_told_the_truth(protection: Protection, frames: [Frame]) -> Bool {
  every alarm: Alarm {
    every second, is_bad in protection.monitors[Int(alarm)].readings {
      second < frames.size and is_bad == frames[second].craft.readings.is_bad(alarm)
    }
  }
}

spec fn was_set_by(script: Script, protection: Protection) -> Bool {
  opaque

  every alarm: Alarm {
    monitor = protection.monitors[Int(alarm)]
    monitor.setting == script.setting_for(protection.sequencer.now, alarm)
      and every second, setting in monitor.settings { setting == script.setting_for(second, alarm) }
  }
}

spec fn was_asked_by(script: Script, sequencer: Sequencer) -> Bool {
  opaque

  (every request in sequencer.waiting { is_asked_for(request, script) })
    and every run in sequencer.runs { is_asked_for(run.request, script) }
}

// The requests by hand are those that were waiting before, and those of this second's lines.
spec fn gains_just(waiting: [Request], before: [Request], entries: [Entry], second: Int) -> Bool {
  every request: Request {
    if request.is_by_hand() {
      waiting.has(request)
        == (before.has(request)
          or (request.at == second and any entry in entries {
            entry.at == second and entry.command == Command.run_by_hand(request.alarm)
          }))
    }
  }
}

spec fn serves_all_by_hand(frames: [Frame], runs: [Run]) -> Bool {
  every second in 1..frames.size {
    serves_by_hand(frames[second], frames[second - 1].waiting, runs, second)
  }
}

// Nothing that happens later undoes how a request was served.
proof fn service_goes_on(earlier: [Frame], frames: [Frame], before: Sequencer, after: Sequencer) {
  require frames.size == earlier.size + 1 and frames[..earlier.size] == earlier
  require before.now == earlier.size, keeps_the_runs(after, before)
  require if earlier.last() is some(last) { last.waiting == before.waiting }
  require serves_by_hand(frames[earlier.size], before.waiting, after.runs, earlier.size)
  require serves_all_by_hand(earlier, before.runs)
  claim serves_all_by_hand(frames, after.runs)
}

spec fn obeys(frames: [Frame], runs: [Run]) -> Bool {
  every second, frame in frames { does_what_is_due(frame, runs, second) }
}

spec fn is_unbroken(frames: [Frame], runs: [Run], script: Script) -> Bool {
  every second in 1..frames.size {
    is_interrupted = has_interruption(runs, second)
    frames[second].craft.has_done_just(
      frames[second].deed,
      is_interrupted,
      frames[second - 1].craft,
    )
      and frames[second].craft.reads_as_due_after(frames[second - 1].craft)
      and accounts_for_marks(frames[second], frames[second - 1].pairs, script, second)
  }
}

spec fn queues_rightly(frames: [Frame], script: Script) -> Bool {
  every second, frame in frames {
    every request in frame.waiting { is_rightly_queued(request, script, frames, second) }
  }
}

proof fn queue_stays_right(
  earlier: [Frame],
  frames: [Frame],
  protection: Protection,
  script: Script,
) {
  require frames.size == earlier.size + 1 and frames[..earlier.size] == earlier
  require frames[earlier.size].waiting == protection.sequencer.waiting
  require earlier.size <= protection.sequencer.now <= frames.size
  require was_told_the_truth(protection, frames), was_set_by(script, protection)
  require queues_rightly(earlier, script), was_asked_by(script, protection.sequencer)
  claim queues_rightly(frames, script)
}

proof fn runs_are_warranted(frames: [Frame], protection: Protection, script: Script) {
  require frames.size > 0 and is_launch(frames[0])
  require was_told_the_truth(protection, frames), was_set_by(script, protection)
  claim every run in protection.sequencer.runs {
    if run.request.origin is :trip(wait) {
      wait <= run.request.at
        and wait == script.setting_for(run.request.at, run.request.alarm).wait
        and (every second in run.request.at - wait + 1..=run.request.at {
          0 <= second < frames.size and frames[second].craft.readings.is_bad(run.request.alarm)
        })
        and every second in run.request.at - wait + 1..=run.start {
          script.setting_for(second, run.request.alarm).is_enabled
        }
    }
  }
}

proof fn fates_are_warranted(
  fates: [Fate],
  frames: [Frame],
  protection: Protection,
  script: Script,
) {
  spec sequencer = protection.sequencer

  require sequencer.now <= frames.size, was_asked_by(script, sequencer)
  require was_told_the_truth(protection, frames), was_set_by(script, protection)
  require every fate in fates {
    sequencer.dropped.has(fate)
      or sequencer.waiting.has(fate.request)
      or any run in sequencer.runs { run.request == fate.request }
  }

  claim every fate in fates {
    is_rightly_queued(fate.request, script, frames, fate.request.at)
  }
}

proof fn interruptions_stop_sweeps(frames: [Frame], sequencer: Sequencer, script: Script) {
  require is_unbroken(frames, sequencer.runs, script)
  claim every run in sequencer.runs {
    if run.was_interrupted() { sweeps_only_afresh(frames, run.end) }
  } by {
    if run.was_interrupted() {
      prove every second in run.end..frames.size {
        if frames[second].craft.is_sweeping() {
          any begun in run.end..=second { frames[begun].deed == Deed.swept }
        }
      } by {
        sweep_was_begun(frames, sequencer.runs, script, run.end, second)
      }
    }
  }
}

// A sweep was either begun this second or under way a second ago, and none outlasts `from`.
proof fn sweep_was_begun(frames: [Frame], runs: [Run], script: Script, from: Int, second: Int) {
  require is_unbroken(frames, runs, script), has_interruption(runs, from)
  require 0 < from <= second < frames.size
  claim if frames[second].craft.is_sweeping() {
    any begun in from..=second { frames[begun].deed == Deed.swept }
  }

  if second > from { sweep_was_begun(frames, runs, script, from, second - 1) }
}
