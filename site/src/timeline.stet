// The whole flight at a glance, with a lane for each monitor. What's still to come is veiled.
import ./alarms { Alarm }
import ./causes { readings_without, shutdown_in }
import ./console
import ./gauges { limit_of }
import ./plot { Band, across, lane_height }
import ./script { flight_seconds }
import ./script_marks { ScriptMarks }
import ./sequencer { Request, Run }
import ./wording { clock }

live readings = console.flight.frames.map(frame => frame.craft.readings)

// While the flight is paused on a recovery, this is how it would have gone on without that one.
live questioned = if console.is_flying { none } else { console.running }

live alternative = @questioned.map(position => {
  var unprotected = readings_without(position, console.flight)
  if shutdown_in(unprotected) is some(second) { unprotected.truncate(second + 1) }
  (console.flight.runs[position].start, unprotected)
})

pub view Timeline() {
  var is_scrubbing = false

  <div class="timeline">
    <Axis/>
    <div class="plot">
      for alarm in Alarm.all { <Lane alarm={alarm}/> }
      <Links/>
      for i, band in plot.bands(console.cycles, console.flight.runs) key i {
        <CycleBand band={band}/>
      }
      <div
        class="scrubber"
        on.pointerdown={
          @is_scrubbing = event.button == 0
          if @is_scrubbing { console.go_to(plot.second_at(event.x, event.width)) }
        }
        on.pointermove={if @is_scrubbing { console.go_to(plot.second_at(event.x, event.width)) }}
        on.pointerup={@is_scrubbing = false}
        on.pointercancel={@is_scrubbing = false}
      ></div>
      // The requests with no bar come first, so they lie under the bars. A bar's key is its number,
      // so that it keeps the focus when those come or go.
      for i, fate in console.flight.fates key fate.run else (-1 - i) {
        <Queued request={fate.request} until={fate.queued_until}/>
        if fate.run is some(position) {
          <RunBar position={position} run={console.flight.runs[position]}/>
        }
      }
      if console.flight.ends_in_shutdown() {
        <div class="blackout" style.left="{across(console.flight.last_second())}%">
          <span>"Shutdown"</span>
        </div>
      }
      <ScriptMarks/>
      <div class="veil" style.left="{across(console.now)}%"></div>
      <div
        class="readouts"
        class.leftward={across(console.now) > 60.0}
        style.left="{across(console.now)}%"
      >
        for alarm in Alarm.all { <Readout alarm={alarm}/> }
      </div>
    </div>
  </div>
}

view Axis() {
  <div class="axis">
    for second in 30..flight_seconds by 30 {
      <span aria-hidden="true" style.left="{across(second)}%">{clock(second)}</span>
    }
    <input
      type="range"
      aria-label="Flight time"
      aria-valuetext={clock(console.now)}
      min="0"
      max={flight_seconds}
      value={Int(console.now)}
      on.input={console.go_to(value)}
    />
  </div>
}

view Lane(alarm: Alarm) {
  live limit = plot.limit_height(alarm)

  <svg
    class="lane alarm-{alarm.name}"
    viewBox="0 0 {flight_seconds} {lane_height}"
    preserveAspectRatio="none"
    aria-hidden="true"
  >
    <path class="bad" d={plot.bad_columns(@readings, alarm)}/>
    <path class="limit" d="M0 {@limit}H{flight_seconds}"/>
    <path class="trace" d={plot.trace(@readings, alarm)}/>
    if @alternative is some((from, unprotected)) {
      <path class="alternative" d={plot.trace(unprotected, alarm, from: from)}/>
    }
  </svg>
}

view Readout(alarm: Alarm) {
  live gauge = limit_of(alarm).gauge
  live latest = console.frame.craft.readings

  <p class="readout" class.out-of-limits={@latest.is_bad(alarm)}>
    <span>"{@gauge.label} " <b>{@gauge.show(@latest.of(@gauge))}</b></span>
  </p>
}

// One run can set off the same alarm a dozen times, and a line to each would bury the lane.
fn is_repeat(position: Size) -> Bool {
  runs = console.flight.runs
  for earlier in 0..position {
    has_same_cause = console.causes[earlier] == console.causes[position]
    if has_same_cause and runs[earlier].request.alarm == runs[position].request.alarm {
      return true
    }
  }

  false
}

view Links() {
  live runs = console.flight.runs

  <svg
    class="links"
    viewBox="0 0 {flight_seconds} {lane_height * Alarm.all.size}"
    preserveAspectRatio="none"
    aria-hidden="true"
  >
    for i, run in @runs key i {
      cause = console.causes[i] else continue
      if is_repeat(i) and console.latest != i { continue }
      <path
        class="link alarm-{@runs[cause].request.alarm.name}"
        class.near={console.latest == i or console.latest == cause}
        d={plot.link(@runs[cause], run)}
      />
    }
    for cut in console.interruptions key cut.victim {
      <path
        class="cut"
        d="M{cut.at} {plot.bar_height(@runs[cut.victim].request.alarm)}V{plot.bar_height(@runs[cut.interrupter].request.alarm)}"
      />
    }
  </svg>
}

view CycleBand(band: Band) {
  live end = min(band.end, console.flight.last_second())

  <div
    class="cycle-band"
    style.left="{across(band.start)}%"
    style.width="{across(@end - band.start)}%"
    style.top="{plot.down(band.alarm)}%"
    style.--tier="{band.tier}"
  >
    <span>"↻" <i>" Cycle "</i> "{band.cycle + 1}"</span>
  </div>
}

// A dot where the monitor tripped, or a diamond where a reviewer asked, and a line for as long as
// it was queued.
view Queued(request: Request, until: Int) {
  <span
    class="queued alarm-{request.alarm.name}"
    class.by-hand={request.is_by_hand()}
    style.top="{plot.down(request.alarm)}%"
    style.left="{across(request.at)}%"
    style.width="{across(until - request.at)}%"
  ></span>
}

view RunBar(position: Size, run: Run) {
  live end = min(run.end, console.flight.last_second())
  live name = wording.of_run(position, run)
  live note = if run.request.is_by_hand() { ", by hand" } else { "" }

  <div class="run alarm-{run.request.alarm.name}" style.top="{plot.down(run.request.alarm)}%">
    <button
      class="plain bar"
      class.interrupted={run.was_interrupted()}
      class.by-hand={run.request.is_by_hand()}
      aria-label="{@name} at {clock(run.start)}{@note}"
      aria-current={if console.latest == position { "true" }}
      data-tip="{@name}{@note}"
      style.left="{across(run.start)}%"
      style.width="{across(@end - run.start)}%"
      on.click={console.go_to(run.start)}
    >
      <span class="ordinal">"{position + 1}"</span>
      // No bar has room for both, and its lane tells which recovery it is.
      <span class="name">
        if run.request.is_by_hand() { "by hand" } else { {run.request.alarm.recovery} }
      </span>
    </button>
  </div>
}

pub view Legend() {
  <ul class="legend" aria-label="Key to the timeline">
    <li><i class="key-bad"></i>"Bad readings"</li>
    <li><i class="key-trip"></i>"Tripped, queued"</li>
    <li><i class="key-asked"></i>"Asked for by hand"</li>
    <li><i class="key-by-hand"></i>"Run by hand"</li>
    <li><i class="key-link"></i>"Set off"</li>
    <li><i class="key-cut"></i>"Interrupted"</li>
    <li><i class="key-alternative"></i>"Had the protection stopped before this recovery"</li>
  </ul>
}
