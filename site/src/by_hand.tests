// The board's seven cases for Run now, from the press to the findings.
import test_tabs { BrowserTab, css, open_tab, wait }
import ./alarms { Alarm }
import ./page_helpers {
  activities, counted, go_to, open_copied_link, outcome, pick, run_now, script_lines, tree_level,
  trial_counts,
}

with test_tabs

const ends_well = "Ends well, with no healthy unit abandoned"

fn cruise_with_short(unit: Str) -> BrowserTab {
  tab = open_tab("/?flight=blank")
  go_to(tab, 10)
  pick(tab, unit, "Short it, to drain power")
  tab
}

// Each of a list's rows, as its time and the names in it.
fn rows(tab: BrowserTab, list: Str) -> List<Text> {
  tab.texts(css("{list} time, {list} b")).chunks(3).map(row => row.join(" "))
}

test "swapping a shorted sensor by hand saves the probe, and can be undone and redone" {
  tab = cruise_with_short("Sensor A")
  expect outcome(tab) == "Shuts down at 0:41"
  run_now(tab, 15, :off_target)
  expect script_lines(tab) == ["0:10 Sensor A gets a short", "0:15 Swap sensor is run by hand"]
  expect tab.is_visible("#1 Swap sensor at 0:16, by hand")
    and tab.is_visible("#2 Swap heater at 0:32")
  expect tree_level(tab, 1) == ["#1 Swap sensor"] and tree_level(tab, 2)[0] == "#2 Swap heater"
  expect rows(tab, ".rightly") == ["0:18 Sensor A #1 Swap sensor"]
  expect rows(tab, ".wrongly") == ["0:34 Heater A #2 Swap heater"]
  expect outcome(tab) == "Recovers, but abandons 1 healthy unit"
  tab.click("Undo")
  expect outcome(tab) == "Shuts down at 0:41"
  tab.click("Redo")
  expect outcome(tab) == "Recovers, but abandons 1 healthy unit"
}

test "a double press adds one line, which the map and the link keep until it's removed" {
  set_time_limit(2m)
  tab = cruise_with_short("Radio A")
  expect outcome(tab) == "Shuts down at 2:25"
  go_to(tab, 20)
  tab.double_click("Run now: No signal")
  expect script_lines(tab) == ["0:10 Radio A gets a short", "0:20 Swap radio is run by hand"]
  expect tab.count(css(".bar")) == 1 and outcome(tab) == ends_well
  expect [20, 21, 34, 35].map(second => {
    go_to(tab, second)
    activities(tab)[4]
  }) == ["Watching", "Running", "Running", "Watching"]

  wait(1s)
  expect tab.count(css(".map .square.sound")) == 155

  other = open_copied_link(tab)
  expect script_lines(other) == script_lines(tab) and outcome(other) == ends_well
  expect other.is_visible("#1 Swap radio at 0:21, by hand")

  tab.click("Remove 0:20 Swap radio is run by hand")
  expect outcome(tab) == "Shuts down at 2:25"
}

test "shedding loads on a healthy probe costs two units, and leaves the fix and its offer alone" {
  set_time_limit(2m)
  tab = open_tab("/?flight=blank")
  tab.click("Find a safe change")
  wait(3s)
  run_now(tab, 20, :low_battery)
  expect tab.texts(css(".chain small"))
    == ["0:21 · by hand · Ran to its end", "0:47 · Ran to its end", "0:59 · Ran to its end"]
  expect tree_level(tab, 1) == ["#1 Shed loads"]
  expect tree_level(tab, 2) == ["#2 Swap heater", "#3 Swap radio"]
  expect rows(tab, ".wrongly") == ["0:49 Heater A #2 Swap heater", "1:02 Radio A #3 Swap radio"]

  wait(1s)
  expect tab.has_text(css("main"), "The fix: The usual settings.")
  expect trial_counts(tab) == counted(22, 0, 0) and tab.is_visible("Apply")
  expect tab.texts(css(".answer"))
    == ["Off target waits 15 s. That betters 10 trials, and worsens none."]
}

test "shedding loads three times by hand makes three families, and one cycle of nine" {
  tab = open_tab("/?flight=blank")
  for second in [20, 90, 160] { run_now(tab, second, :low_battery) }
  expect tab.is_visible("#4 Shed loads at 1:31, by hand")
  expect tab.is_visible("#7 Shed loads at 2:41, by hand")
  expect tree_level(tab, 1) == ["#1 Shed loads", "#4 Shed loads", "#7 Shed loads"]
  expect tree_level(tab, 2) == [
    "#2 Swap heater", "#3 Swap radio", "#5 Swap heater", "#6 Swap radio", "#8 Swap heater",
    "#9 Swap radio",
  ]
  expect tab.texts(css(".chain b")).map(name => name[..2]).join("") == "#1#2#3#4#5#6#7#8#9"
  expect tab.texts(css(".report .cycles b")) == ["Shed loads", "Swap heater", "Swap radio"]
  expect tab.texts(css(".cycles small"))
    == ["3 full laps. The first recovery starts at 0:21, and the last at 3:19."]
}

test "a monitor that's off has its recovery run by hand, and stays off" {
  tab = open_tab("/?flight=textbook")
  tab.click("No signal monitor")
  expect outcome(tab) == "Survives, but has bad readings in its last minute"
  run_now(tab, 60, :no_signal)
  expect tab.is_visible("#1 Swap radio at 1:01, by hand") and outcome(tab) == ends_well
  expect rows(tab, ".rightly") == ["1:04 Radio A #1 Swap radio"]
  go_to(tab, 100)
  expect not tab.is_checked("No signal monitor") and activities(tab)[4] == "Disabled"
}

test "a recovery by hand clears its monitor's count, so that it never trips" {
  tab = open_tab("/?flight=too_patient")
  go_to(tab, 30)
  before = tab.texts(css(".readout, .doing"))
  expect activities(tab)[2] == "9 of 20 bad"
  tab.click("Run now: Too cold")
  expect tab.texts(css(".readout, .doing")) == before
  go_to(tab, 31)
  expect activities(tab)[2] == "Running" and tab.count(css(".alarm-too_cold .lit")) == 0
  expect tab.count(css(".queued")) == 1 and tab.count(css(".queued.by-hand")) == 1
  expect rows(tab, ".rightly") == ["0:33 Heater A #1 Swap heater"] and outcome(tab) == ends_well
}

test "Run now works at launch, and not once the flight has ended" {
  tab = open_tab("/?flight=blank")
  run_now(tab, 0, :no_signal)
  expect tab.is_visible("#1 Swap radio at 0:01, by hand")
  expect rows(tab, ".wrongly") == ["0:04 Radio A #1 Swap radio"]
  for second in [239, 240] {
    go_to(tab, second)
    for alarm in Alarm.all {
      expect tab.is_disabled("Run now: {alarm.label}") == (second == 240)
    }
  }
}
