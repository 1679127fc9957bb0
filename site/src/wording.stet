// How the console puts things into words.
import ./alarms { Alarm }
import ./change { Change }
import ./craft { Fault, Hazard, glitch_seconds }
import ./findings { Outcome }
import ./fix { Fix }
import ./notes { Note }
import ./script { Command }
import ./search { Answer }
import ./sequencer { Run }
import ./trials { Hidden, Square, Trial, Trouble }

pub fn clock(second: Int) -> Text { "{second / 60}:{(second % 60).zero_pad(2)}" }

pub fn of_run(position: Size, run: Run) -> Text { "#{position + 1} {run.request.alarm.recovery}" }

pub fn injection(fault: Fault) -> Text {
  match fault {
    :glitch => "Glitch it for {glitch_seconds} s"
    :dead => "Kill it"
    :short => "Short it, to drain power"
  }
}

pub table verdict(fault: Fault?) -> Str {
  none          => "It was in working order."
  some(:glitch) => "It had only a glitch, which was about to pass."
  some(:dead)   => "It was dead."
  some(:short)  => "It had a short."
}

pub fn effect_of_hazard(hazard: Hazard) -> Text {
  match hazard {
    :eclipse => "No sunlight for {hazard.seconds} s"
    :noise => "Drowns the signal for {hazard.seconds} s"
  }
}

pub fn of_command(command: Command) -> Text {
  match command {
    :inject(unit, :glitch) => "{unit.label()} glitches for {glitch_seconds} s"
    :inject(unit, :dead) => "{unit.label()} dies"
    :inject(unit, :short) => "{unit.label()} gets a short"
    :repair(unit) => "{unit.label()} is repaired"
    :restore(unit) => "{unit.label()} has its failed mark cleared"
    :enter(hazard) => "{hazard.label} for {hazard.seconds} s"
    :set_wait(alarm, wait) => "“{alarm.label}” waits {wait} s"
    :set_enabled(alarm, true) => "“{alarm.label}” is enabled"
    :set_enabled(alarm, false) => "“{alarm.label}” is disabled"
    :run_by_hand(alarm) => "{alarm.recovery} is run by hand"
  }
}

pub table of_note(note: Note?) -> Str {
  none                  => ""
  some(:after_shutdown) => " (after the shutdown)"
  some(:already_dead)   => " (already dead)"
  some(:no_turn)        => " (never got its turn)"
}

pub fn of_outcome(outcome: Outcome) -> Text {
  match outcome {
    :shut_down(at) => "Shuts down at {clock(at)}"
    :unsettled => "Survives, but has bad readings in its last minute"
    :wasteful(units) => "Recovers, but abandons {units.with_noun("healthy unit", "healthy units")}"
    :sound => "Ends well, with no healthy unit abandoned"
  }
}

// How a fix differs from the usual settings. A monitor that's off still has its wait.
pub fn of_fix(fix: Fix) -> Text {
  changes = Alarm.all.filter_map(alarm => {
    setting = fix.setting(alarm)
    var parts = List<Text>()
    if setting.wait != alarm.usual_wait {
      parts.push("waits {setting.wait} s (usually {alarm.usual_wait} s)")
    }

    if not setting.is_enabled { parts.push("is off") }
    if parts.is_empty() { none } else { some("{alarm.label} {parts.join(" and ")}.") }
  })

  if changes.is_empty() { "The usual settings." } else { changes.join(" ") }
}

pub fn of_trouble(trouble: Trouble) -> Text {
  match trouble {
    :fault(kind, :glitch) => "{kind.label} A's glitch"
    :fault(kind, :dead) => "{kind.label} A's death"
    :fault(kind, :short) => "{kind.label} A's short"
    :hazard(hazard) => hazard.label
  }
}

pub fn of_hidden(hidden: Hidden?) -> Text {
  spare = hidden else return "nothing hidden"
  "{spare.kind.label} B {if spare.fault == :dead { "dead" } else { "shorted" }}"
}

pub fn of_trial(trial: Trial) -> Text {
  "{of_trouble(trial.trouble)}, with {of_hidden(trial.hidden)}"
}

// A square that's better or worse gives both of its endings.
pub fn of_square(square: Square) -> Text {
  summary = "{of_trial(square.trial)}: {of_outcome(square.ending)}"
  if not square.is_better() and not square.is_worse() { return summary }
  verdict = if square.is_better() { "Better" } else { "Worse" }
  "{summary}. {verdict} than with the usual settings: {of_outcome(square.usual)}"
}

pub fn of_change(change: Change) -> Text {
  match change.choice {
    :off => "{change.alarm.label} is off"
    :waits(wait) => "{change.alarm.label} waits {wait} s"
  }
}

pub fn of_answer(answer: Answer) -> Text {
  :offer(offer) = answer else return "No safe change betters any trial."
  "{of_change(offer.change)}. "
    + "That betters {offer.bettered.with_noun("trial", "trials")}, and worsens none."
}

// The class that gives an outcome its color.
pub table tone_of(outcome: Outcome) -> Literal {
  :shut_down(_) => "shut-down"
  :unsettled    => "unsettled"
  :wasteful(_)  => "wasteful"
  :sound        => "sound"
}

expect clock(0) == "0:00" and clock(65) == "1:05" and clock(240) == "4:00"
