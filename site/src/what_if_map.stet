// A map of how the flight ends for every setting of every monitor.
import ./alarms { Alarm }
import ./change { choices }
import ./console
import ./script { Script }
import ./signs { Key, Sign }
import ./what_if { WhatIf, is_current, what_ifs }
import ./wording

// The script that a row was worked out for tells whether it's out of date.
data Row { script: Script, squares: List<WhatIf> }

pub view WhatIfMap() {
  var rows = Map<Alarm, Row>()

  // That's 155 flights, so it waits for a slider to settle, and lets the page draw between rows.
  task fly_rows {
    restart on console.script

    await sleep(150ms)
    for alarm in Alarm.all {
      @rows[alarm] = Row { script: console.script, squares: what_ifs(console.script, alarm) }
      await sleep(10ms)
    }
  }

  <p>
    "Each square is this flight flown again, with the same faults and presses of Run now, and one "
    "monitor set differently from launch to the end. Pick one to load it into the console."
  </p>
  <div class="map">
    <div class="map-row scale" aria-hidden="true">
      <span>"Waiting time, s"</span>
      for i, choice in choices key i {
        <span>
          if choice is :waits(wait) { "{wait}" } else { "Off" }
        </span>
      }
    </div>
    for alarm in Alarm.all {
      <div
        class="map-row alarm-{alarm.name}"
        role="radiogroup"
        aria-label="What if: {alarm.label}"
        aria-busy={@rows.get(alarm)?.script != console.script}
      >
        <strong>{alarm.label}</strong>
        if @rows.get(alarm) is some(row) {
          for i, square in row.squares key i { <MapSquare square={square}/> }
        }
      </div>
    }
  </div>
  <Key/>
}

view MapSquare(square: WhatIf) {
  live summary = "{wording.of_change(square.change)}: {wording.of_outcome(square.outcome)}"

  <label class="square {wording.tone_of(square.outcome)}">
    <input
      type="radio"
      name="what-if-{square.change.alarm.name}"
      aria-label={@summary}
      data-tip={@summary}
      checked={is_current(console.script, square.change)}
      on.change={console.try_change(square.change)}
    />
    <Sign outcome={square.outcome} class="sign"/>
  </label>
}
