// A map of how the flight ends for every setting of every monitor.
import ./alarms { Alarm }
import ./console
import ./monitor { longest_wait }
import ./script { Script }
import ./signs { Key, Sign }
import ./what_if { Trial, trials }
import ./wording

// The script that a row was worked out for tells whether it's out of date.
data Row { script: Script, trials: List<Trial> }

pub view WhatIfMap() {
  var rows = Map<Alarm, Row>()

  // That's 155 flights, so it waits for a slider to settle, and lets the page draw between rows.
  task fly_trials {
    restart on console.script

    await sleep(150ms)
    for alarm in Alarm.all {
      @rows[alarm] = Row { script: console.script, trials: trials(console.script, alarm) }
      await sleep(10ms)
    }
  }

  <p>
    "Each square is this flight flown again, with the same faults and presses of Run now, and one "
    "monitor set differently from launch to the end. Pick one to load it into the console."
  </p>
  <div class="map">
    <div class="row-of-trials scale" aria-hidden="true">
      <span>"Waiting time, s"</span>
      <span>"Off"</span>
      for wait in 1..=longest_wait { <span>"{wait}"</span> }
    </div>
    for alarm in Alarm.all {
      <div
        class="row-of-trials alarm-{alarm.name}"
        role="radiogroup"
        aria-label="What if: {alarm.label}"
        aria-busy={@rows.get(alarm)?.script != console.script}
      >
        <strong>{alarm.label}</strong>
        if @rows.get(alarm) is some(row) {
          for i, trial in row.trials key i { <Square alarm={alarm} trial={trial}/> }
        }
      </div>
    }
  </div>
  <Key/>
}

view Square(alarm: Alarm, trial: Trial) {
  live summary = "{wording.of_choice(alarm, trial.choice)}: {wording.of_outcome(trial.outcome)}"

  <label class="square {wording.tone_of(trial.outcome)}">
    <input
      type="radio"
      name="what-if-{alarm.name}"
      aria-label={@summary}
      data-tip={@summary}
      checked={what_if.is_current(console.script, alarm, trial.choice)}
      on.change={console.try_setting(alarm, trial.choice)}
    />
    <Sign outcome={trial.outcome} class="sign"/>
  </label>
}
