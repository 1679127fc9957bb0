// Undo and Redo. Those of drags are in slider.tests.
import test_tabs { open_tab }
import ./page_helpers {
  abandoned, open_cruise_with_short, open_quiet_cruise, outcome, pick, run_now, script_lines,
  shutdown_lines, time_shown, tree_level,
}

with test_tabs

test "removing the hidden short saves the probe, and Undo brings it back" {
  tab = open_tab("/")
  expect tab.is_disabled("Undo") and tab.is_disabled("Reset case")
  tab.click("Remove 0:00 Heater B gets a short")
  expect outcome(tab) == "Recovers, but abandons 3 healthy units"
  tab.click("Skip to the end")
  tab.click("Undo")
  expect script_lines(tab) == shutdown_lines and time_shown(tab) == "T+3:45"
  expect tab.is_disabled("Undo")
}

test "what Undo takes back isn't lost, until something else is changed" {
  tab = open_tab("/?flight=blank")
  tab.click("Eclipse")
  tab.type("Too hot waiting time", "9")
  made = script_lines(tab)
  for _ in 0..3 { tab.press("ctrl+z") }
  expect made.size == 2 and script_lines(tab).is_empty()
  tab.press("ctrl+shift+z")
  expect script_lines(tab) == made[..1]
  tab.click("Redo")
  expect script_lines(tab) == made and tab.is_disabled("Redo")
  tab.click("Undo")
  tab.click("Solar noise")
  expect tab.is_disabled("Redo")
}

test "a reset or a change of case can be undone" {
  tab = open_tab("/")
  pick(tab, "Radio A", "Kill it")
  changed = script_lines(tab)
  tab.click("Reset case")
  expect script_lines(tab) == shutdown_lines
  open_quiet_cruise(tab)
  expect tab.is_visible("Nothing has been done to this probe yet.")
  tab.click("Undo")
  tab.click("Undo")
  expect script_lines(tab) == changed and tab.value("Case") == "shutdown"
}

test "swapping a shorted sensor by hand saves the probe, and can be undone and redone" {
  tab = open_cruise_with_short("Sensor A")
  expect outcome(tab) == "Shuts down at 0:41"
  run_now(tab, 15, :off_target)
  expect script_lines(tab) == ["0:10 Sensor A gets a short", "0:15 Swap sensor is run by hand"]
  expect tab.is_visible("#1 Swap sensor at 0:16, by hand")
    and tab.is_visible("#2 Swap heater at 0:32")
  expect tree_level(tab, 1) == ["#1 Swap sensor"] and tree_level(tab, 2)[0] == "#2 Swap heater"
  expect abandoned(tab, ".rightly") == ["0:18 Sensor A #1 Swap sensor"]
  expect abandoned(tab, ".wrongly") == ["0:34 Heater A #2 Swap heater"]
  expect outcome(tab) == "Recovers, but abandons 1 healthy unit"
  tab.click("Undo")
  expect outcome(tab) == "Shuts down at 0:41"
  tab.click("Redo")
  expect outcome(tab) == "Recovers, but abandons 1 healthy unit"
}
