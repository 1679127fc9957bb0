// A map of how the flight ends for every setting of every monitor.
import ./alarms { Alarm }
import ./change { choices }
import ./console
import ./script { Script }
import ./signs { Key, Sign }
import ./what_if { Trial, trials }
import ./wording

// The script that a row was worked out for tells whether it's out of date.
data Row { script: Script, trials: List<Trial> }

pub view WhatIfMap() {
  var rows = Map<Alarm, Row>()

  // That's 155 flights, so it waits for a slider to settle, and lets the page draw between rows.
  task fly_trials {
    restart on console.script

    await sleep(150ms)
    for alarm in Alarm.all {
      @rows[alarm] = Row { script: console.script, trials: trials(console.script, alarm) }
      await sleep(10ms)
    }
  }

  <p>
    "Each square is this flight flown again, with the same faults and presses of Run now, and one "
    "monitor set differently from launch to the end. Pick one to load it into the console."
  </p>
  <div class="map">
    <div class="row-of-trials scale" aria-hidden="true">
      <span>"Waiting time, s"</span>
      for i, choice in choices key i {
        <span>
          if choice is :waits(wait) { "{wait}" } else { "Off" }
        </span>
      }
    </div>
    for alarm in Alarm.all {
      <div
        class="row-of-trials alarm-{alarm.name}"
        role="radiogroup"
        aria-label="What if: {alarm.label}"
        aria-busy={@rows.get(alarm)?.script != console.script}
      >
        <strong>{alarm.label}</strong>
        if @rows.get(alarm) is some(row) {
          for i, trial in row.trials key i { <Square trial={trial}/> }
        }
      </div>
    }
  </div>
  <Key/>
}

view Square(trial: Trial) {
  live summary = "{wording.of_change(trial.change)}: {wording.of_outcome(trial.outcome)}"

  <label class="square {wording.tone_of(trial.outcome)}">
    <input
      type="radio"
      name="what-if-{trial.change.alarm.name}"
      aria-label={@summary}
      data-tip={@summary}
      checked={what_if.is_current(console.script, trial.change)}
      on.change={console.try_change(trial.change)}
    />
    <Sign outcome={trial.outcome} class="sign"/>
  </label>
}
