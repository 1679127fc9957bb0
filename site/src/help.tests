import test_tabs { css, open_tab }
import ./page_helpers { time_shown }

with test_tabs

test "the keys fly, step and move between recoveries" {
  tab = open_tab("/")
  stops = ["n", "n", "k", "p", "j", "r"].map(key => {
    tab.press(key)
    time_shown(tab)
  })

  expect stops == ["T+0:19", "T+0:35", "T+0:36", "T+0:35", "T+0:34", "T+0:00"]
  tab.press("f")
  expect tab.is_visible("Pause")
}

test "the keys still work after a click on a switch" {
  tab = open_tab("/")
  tab.click("Off target monitor")
  tab.press("ctrl+z")
  expect tab.is_checked("Off target monitor")
}

test "the help says what an interruption does to the thrusters and the switches" {
  tab = open_tab("/")
  tab.click("How it works")
  expect tab.has_text(css(".help"), "its thrusters stop, and the switches are left as they are")
}

test "the help lists each recovery's steps, and Escape closes it" {
  tab = open_tab("/")
  tab.click("How it works")
  expect tab.has_text(css(".recoveries"), "Radio off → Change radio → Radio on")
  expect tab.has_text(css(".recoveries"), "Signal below 40%, priority 1, takes 14 s")
  tab.press("escape")
  expect tab.count(css(".recoveries")) == 0
}

test "the help explains the trials, and how little “safe” covers" {
  tab = open_tab("/")
  tab.click("How it works")
  expect tab.has_text(css(".help"), "flies it from launch in 77 trials")
  expect tab.has_text(css(".help"), "“Safe” covers only these trials, at this strike time")
}

test "the help explains Run now, and when it has to wait" {
  tab = open_tab("/")
  tab.click("How it works")
  expect tab.has_text(css(".help"), "that monitor's recovery starts the next second")
  expect tab.has_text(css(".help"), "equal or higher priority has the probe then, it's queued")
  expect tab.has_text(css(".help"), "If the flight ends first, its line says “never got its turn”.")
}
