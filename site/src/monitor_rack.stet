// The monitors' controls. On a wide screen each one lines up with its lane of the timeline.
import ./alarms { Alarm }
import ./console
import ./gauges { limit_of }
import ./monitor { longest_wait }
import ./sequencer { Request }
import ./slider { Slider }

const double_press = 500ms

pub view MonitorRack() {
  <div class="rack">
    <h2>"Monitors" <small>"Higher priority interrupts lower"</small></h2>
    for alarm in Alarm.all { <MonitorControls alarm={alarm}/> }
  </div>
}

view MonitorControls(alarm: Alarm) {
  live state = console.frame.monitor(alarm)

  <fieldset
    class="monitor alarm-{alarm.name}"
    class.off={not @state.setting.is_enabled}
    aria-label={alarm.label}
    disabled={console.has_ended}
  >
    <div class="title">
      <strong>{alarm.label}</strong>
      <small>{limit_of(alarm).describe()}</small>
      <span class="priority" data-tip="Priority {alarm.priority}">"P{alarm.priority}"</span>
      <input
        type="checkbox"
        role="switch"
        aria-label="{alarm.label} monitor"
        checked={@state.setting.is_enabled}
        on.change={console.send(:set_enabled(alarm, checked))}
      />
    </div>
    <div class="wait">
      <span>"Waits {@state.setting.wait} s"</span>
      <Slider
        aria-label="{alarm.label} waiting time"
        min="1"
        max={longest_wait}
        value={@state.setting.wait}
        on.input={console.drag_wait(alarm, value)}
      />
    </div>
    <div class="progress">
      <span class="doing">{activity(alarm)}</span>
      <span class="pips" aria-hidden="true">
        for pip in 0..@state.setting.wait { <i class.lit={pip < @state.count}></i> }
      </span>
      <RunNow alarm={alarm}/>
    </div>
  </fieldset>
}

view RunNow(alarm: Alarm) {
  live is_asked = console.frame.waiting.any(it => it.alarm == alarm and it.is_by_hand())

  // In flight, the two halves of a double press fall in different seconds.
  action press() {
    skip if running

    console.send(:run_by_hand(alarm))
    if console.is_flying { await sleep(double_press) }
  }

  <button
    class="small run-now"
    class.asked={@is_asked}
    aria-label="Run now: {alarm.label}"
    data-tip="Run {alarm.recovery} by hand"
    on.click={press()}
  >
    "Run now"
  </button>
}

fn is_held_up(request: Request) -> Bool {
  (console.flight.fate_of(request) else panic("every request has a fate")).was_held_up()
}

fn activity(alarm: Alarm) -> Text {
  state = console.frame.monitor(alarm)
  if console.frame.craft.is_shut_down() { return "No power" }
  if console.running is some(i) and console.flight.runs[i].request.alarm == alarm {
    return "Running"
  }

  if console.frame.waiting.any(it => it.alarm == alarm and is_held_up(it)) { return "Queued" }
  if not state.setting.is_enabled { return "Disabled" }
  if state.count >= state.setting.wait { return "Next bad trips" }
  if state.count > 0 { "{state.count} of {state.setting.wait} bad" } else { "Watching" }
}
