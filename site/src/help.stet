// The keyboard's shortcuts, and a dialog that explains the probe.
import widgets/dialog
import widgets/shortcuts { Command }
import ./alarms { Alarm, steps_of }
import ./console
import ./gauges { limit_of }
import ./story

pub type Shortcut = fly | back | forward | previous_run | next_run | launch | undo | redo | help

pub var is_open = false

pub live commands = [
  Command { id: Shortcut.fly, label: "Fly or pause", keys: "f" },
  Command { id: Shortcut.back, label: "Back a second", keys: "j" },
  Command { id: Shortcut.forward, label: "Forward a second", keys: "k" },
  Command { id: Shortcut.previous_run, label: "Previous recovery", keys: "p" },
  Command { id: Shortcut.next_run, label: "Next recovery", keys: "n" },
  Command { id: Shortcut.launch, label: "Back to launch", keys: "r" },
  Command { id: Shortcut.undo, label: "Undo", keys: "mod+z" },
  Command { id: Shortcut.redo, label: "Redo", keys: "mod+shift+z" },
  Command { id: Shortcut.help, label: "How it works", keys: "?" },
]

pub fn open() { @is_open = true }

pub fn perform(shortcut: Shortcut) {
  starts = console.flight.runs.map(run => run.start)
  match shortcut {
    :fly => console.fly_or_pause()
    :back => console.go_to(console.now - 1)
    :forward => console.go_to(console.now + 1)
    :previous_run => console.go_to(starts.last_where(start => start < console.now) else 0)
    :next_run => console.go_to(starts.first_where(start => start > console.now) else console.now)
    :launch => console.go_to(0)
    :undo => console.undo_change()
    :redo => console.redo_change()
    :help => open()
  }
}

pub view Help() {
  <dialog.Dialog class="help" aria-label="How it works" on.close={@is_open = false}>
    <header>
      <h2>"How Halcyon protects itself"</h2>
      <button autofocus on.click={@is_open = false}>"Close"</button>
    </header>
    <p>
      "The sensor aims the dish and the solar wings. The wings charge the battery, which runs the "
      "heater, and below −10 °C the sensor goes blind. So one part's trouble soon looks like "
      "another's, and the probe can't tell a broken unit from a bad reading."
    </p>
    <h3>"The rules"</h3>
    <ul>
      <li>
        "A monitor reads its gauge every second, and trips only after its waiting time's worth of bad readings in a row."
      </li>
      <li>
        "Only one recovery runs at a time. A higher priority interrupts it for good: its thrusters stop, and the switches are left as they are. Any other trip is queued, and runs even if the trouble has passed."
      </li>
      <li>
        "The last available unit of a pair is never marked failed. It's only switched off and on again."
      </li>
    </ul>
    <h3>"The recoveries"</h3>
    <dl class="recoveries">
      for alarm in Alarm.all {
        limit = limit_of(alarm)
        <dt class="alarm-{alarm.name}">{alarm.recovery}</dt>
        <dd>
          {steps_of(alarm).map(step => story.of_action(step.action)).join(" → ")}
          <small>
            "{limit.gauge.label} {limit.describe()}, priority {alarm.priority}, takes {alarm.length} s"
          </small>
        </dd>
      }
    </dl>
    <h3>"Running a recovery by hand"</h3>
    <ul>
      <li>
        "Run now adds a line to the script at the playhead, and that monitor's recovery starts the next second, whatever its reading and even if it's off. If a recovery of equal or higher priority has the probe then, it's queued until its turn. If the flight ends first, its line says “never got its turn”."
      </li>
      <li>
        "It's the usual recovery, so it clears the monitor's count, can set off others and can abandon a healthy unit. It's never a trip, and nothing is blamed for it. Its bar is hollow, and a diamond marks when it was asked for."
      </li>
      <li>
        "Its line can be removed or undone like any other. The map's flights keep it, but it's no part of the fix, so it changes no trial."
      </li>
    </ul>
    <h3>"Does the fix hold?"</h3>
    <ul>
      <li>
        "The fix is each monitor's wait and switch as the script finally leaves them. The panel under the map flies it from launch in 77 trials. A row is what goes wrong at the strike time, and a column is what's hidden in a spare."
      </li>
      <li>
        "▲ and ▼ mark the trials that end better and worse than with the usual settings. From worst to best, a flight shuts down, is unsettled, abandons healthy units (more is worse) or ends well. Any two shutdowns are equal."
      </li>
      <li>
        "Pick a square to fly its trial in the console. The arrow keys move among the squares, and Enter picks one."
      </li>
      <li>
        "Find a safe change tries each of the map's 155 settings on top of the fix. Of those that make no trial worse than it is now, it offers the one that betters the most. “Safe” covers only these trials, at this strike time, so other faults or another second can still end worse."
      </li>
    </ul>
    <h3>"Keys"</h3>
    <shortcuts.Sheet commands={@commands}/>
  </dialog.Dialog>
}
