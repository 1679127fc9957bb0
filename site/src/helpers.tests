import test_tabs { BrowserTab, css, wait }
import ./alarms { Alarm, steps_of }
import ./cases { Case, script_of }
import ./craft { Craft }
import ./equipment { Side, Unit, other_than }
import ./flight { Flight }
import ./gauges { Gauge }
import ./script { Command, Script, Second, flight_seconds }
import ./sequencer { Request, Run }

pub fn time_shown(tab: BrowserTab) -> Text { tab.texts(css(".clock"))[0] }

pub fn outcome(tab: BrowserTab) -> Text { tab.texts(css(".outcome strong"))[0] }

pub fn step_forward(tab: BrowserTab, seconds: Int) {
  for _ in 0..seconds { tab.click("Forward a second") }
}

pub fn go_to(tab: BrowserTab, second: Int) { tab.type("Flight time", "{second}") }

// What the timeline reads out for a gauge, with the playhead at this second.
pub fn reading_at(tab: BrowserTab, second: Int, gauge: Gauge) -> Text {
  go_to(tab, second)
  tab.texts(css(".readout")).filter_map(it => it.strip_prefix("{gauge.label} "))[0]
}

pub fn pick(tab: BrowserTab, unit: Str, choice: Str) {
  tab.click(unit)
  tab.click(choice)
}

pub fn run_now(tab: BrowserTab, second: Int, alarm: Alarm) {
  go_to(tab, second)
  tab.click("Run now: {alarm.label}")
}

pub fn open_quiet_cruise(tab: BrowserTab) { tab.type("Case", "Case 6: A quiet cruise") }

// The ticket's second case: the unexplained shutdown, with “Off target” switched off at 1:00.
pub fn switch_off_too_late(tab: BrowserTab) {
  go_to(tab, 60)
  tab.click("Off target monitor")
  wait(1s)
}

pub fn trial_counts(tab: BrowserTab) -> Text { tab.texts(css(".counts"))[0] }

pub fn counted(well: Int, better: Int, worse: Int) -> Text {
  "{well} of 77 end well. {better} better and {worse} worse than with the usual settings."
}

pub fn script_lines(tab: BrowserTab) -> List<Text> {
  tab.texts(css(".script td"))
    .filter(cell => not cell.is_empty())
    .chunks(2)
    .map(row => row.join(" "))
}

// The script of the first case.
pub const shutdown_lines: List<Text> = ["0:00 Heater B gets a short", "0:10 Sensor A glitches for 10 s"]

// Every generated flight starts from one of the cases, so that there's plenty going on in it.
pub fn busy_script(case: Case, commands: [(Second, Command)]) -> Script {
  var script = script_of(case)
  for (at, command) in commands { script.add(at, command) }
  script
}

// The trips that have a dot on the timeline up to this second, in order.
pub fn trips_shown_by(second: Int, flight: Flight) -> List<Request> {
  flight.fates.map(it => it.request)
    .filter(it => it.at <= second and not it.is_by_hand())
    .sorted_by(it => (it.at, Int(it.alarm)))
}

// The hardware at each second, had just these recoveries run. This is a plain model to check
// flights against, so it uses neither the protection nor the code that flies them.
pub fn replay(script: Script, runs: [Run], stops_at_shutdown: Bool = true) -> List<Craft> {
  var craft = Craft(), history = List<Craft>()
  var in_use = [Side.a; 3], marked = Set<Unit>()
  for second in 0..=flight_seconds {
    if second > 0 { craft.advance() }
    if stops_at_shutdown and craft.readings.battery == 0 { return history + [craft] }

    // A recovery is interrupted here only if the one that took over is among those that run.
    for i in 1..runs.size {
      due_to_end = runs[i - 1].start + runs[i - 1].request.alarm.length
      if runs[i].start == second and second < due_to_end { craft.stop_sweep() }
    }

    for i, run in runs {
      is_cut_short = i + 1 < runs.size and runs[i + 1].start <= second
      for step in steps_of(run.request.alarm) {
        if run.start + step.at != second or is_cut_short { continue }
        match step.action {
          :switch_off(kind) => craft.obey(:switched_off(kind))
          :switch_on(kind) => craft.obey(:switched_on(Unit { kind, side: in_use[Int(kind)] }))
          :sweep => craft.obey(:swept)
          :retire(kind) => {
            side = in_use[Int(kind)]
            if marked.has(Unit { kind, side: other_than(side) }) { continue }
            _ = marked.add(Unit { kind, side })
            in_use[Int(kind)] = other_than(side)
          }
        }
      }
    }

    for entry in script.entries.filter(it => it.at == second) {
      match entry.command {
        :inject(unit, fault) => craft.inject(unit, fault)
        :repair(unit) => craft.repair(unit)
        :enter(hazard) => craft.enter(hazard)
        :restore(unit) => _ = marked.swap_remove(unit)
        :set_wait(_, _) | :set_enabled(_, _) | :run_by_hand(_) => {}
      }
    }

    history.push(craft)
  }

  history
}
