import test_tabs { css, open_tab, wait }
import ./page_helpers { counted, outcome, script_lines, shutdown_lines, time_shown, trial_counts }

with test_tabs

test "the example in README.md runs as shown" {
  tab = open_tab("/")
  expect outcome(tab) == "Shuts down at 3:45"
  expect script_lines(tab) == shutdown_lines
  tab.click("#2 Swap heater at 0:35")
  expect tab.has_text(css(".inspector"), "Set off by #1 Swap sensor")
  expect tab.texts(css(".wrongly b:first-child")) == ["Sensor A", "Heater A", "Radio A"]
  tab.click("Back to launch")
  tab.type("Off target waiting time", "7")
  expect outcome(tab) == "Ends well, with no healthy unit abandoned" and tab.count(css(".bar")) == 0
  wait(1s)
  expect trial_counts(tab) == counted(29, 7, 0)
}

test "the clock runs only while flying, at the chosen speed" {
  tab = open_tab("/")
  wait(2s)
  expect time_shown(tab) == "T+0:00"
  tab.click("Fly")
  wait(2100ms)
  expect time_shown(tab) == "T+0:10"
  tab.click("1×")
  wait(3100ms)
  tab.click("Pause")
  wait(5s)
  expect time_shown(tab) == "T+0:13"
}

test "the flight stops at the shutdown, and can be flown again" {
  set_time_limit(2m)
  tab = open_tab("/")
  expect outcome(tab) == "Shuts down at 3:45" and tab.is_visible("If you change nothing more")
  tab.click("Fly")
  wait(1m)
  expect time_shown(tab) == "T+3:45" and tab.is_visible("How it ends")
  tab.click("Fly again")
  wait(1100ms)
  expect time_shown(tab) == "T+0:05"
}

test "stepping pauses the flight, and stays within it" {
  tab = open_tab("/")
  tab.click("Back a second")
  expect time_shown(tab) == "T+0:00"
  tab.click("Fly")
  tab.click("Forward a second")
  wait(1s)
  expect time_shown(tab) == "T+0:01"
  tab.click("Skip to the end")
  tab.click("Forward a second")
  tab.click("Back a second")
  expect time_shown(tab) == "T+3:44"
}

test "another case starts from launch, even in the middle of a flight" {
  tab = open_tab("/")
  tab.click("Fly")
  wait(3s)
  tab.type("Case", "Case 2: A textbook rescue")
  wait(1s)
  expect time_shown(tab) == "T+0:00" and outcome(tab) == "Ends well, with no healthy unit abandoned"
  expect tab.has_text(css(".briefing"), "Radio A dies")
}

test "the page fits a phone, and the clock stays in reach" {
  tab = open_tab("/")
  tab.resize(390, 800)
  tab.click("Skip to the end")
  wait(1s)
  expect not tab.overflows_horizontally(css("html"))
  button = tab.bounding_box("20×")
  expect button.x + button.width <= 390.0 and button.y + button.height <= 800.0
}

test "every tooltip is on something that takes the focus" {
  tab = open_tab("/")
  wait(1s)

  // "Priority 4" only spells out "P4", and the help lists the priorities too.
  expect tab.count(css("[data-tip]")) > 155
  expect tab.count(css("[data-tip]:not(button):not(input):not(.priority)")) == 0
}

test "nothing that someone does at random makes the page panic" {
  set_time_limit(4m)
  open_tab("/").run_random_steps(150)
}
