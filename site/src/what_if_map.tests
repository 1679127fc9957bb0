import test_tabs { css, open_tab, role, wait }
import ./helpers { go_to, open_quiet_cruise, outcome, time_shown }

with test_tabs

test "a square foretells the ending that picking it gives" {
  tab = open_tab("/")
  wait(1s)
  expect tab.count(css(".square")) == 155 and tab.count(css(".square.sound")) == 25
  expect tab.is_checked("Too cold waits 4 s: Shuts down at 3:45")
  go_to(tab, 100)
  tab.click("Too cold waits 20 s: Recovers, but abandons 2 healthy units")
  expect outcome(tab) == "Recovers, but abandons 2 healthy units" and time_shown(tab) == "T+0:00"
  expect tab.value("Too cold waiting time") == "20"
  wait(1s)
  tab.click("Off target is off: Ends well, with no healthy unit abandoned")
  expect not tab.is_checked("Off target monitor") and tab.count(css(".bar")) == 0
}

test "the map says that it's out of date until it has caught up with the script" {
  tab = open_tab("/")
  wait(1s)
  expect tab.count(css(`.map [aria-busy="true"]`)) == 0
  open_quiet_cruise(tab)
  expect tab.count(css(`.map [aria-busy="true"]`)) == 5
  wait(1s)
  expect tab.count(css(`.map [aria-busy="true"]`)) == 0 and tab.count(css(".square.sound")) == 155
}

test "the keyboard is told a square's ending, as the pointer is" {
  tab = open_tab("/")
  tab.resize(1440, 900)
  wait(1s)
  tab.hover("Too cold waits 20 s: Recovers, but abandons 2 healthy units")
  wait(1s)
  expect tab.texts(role(:tooltip))
    == ["Too cold waits 20 s: Recovers, but abandons 2 healthy units"]
  tab.hover(css("h1"))
  tab.focus("Too hot waits 4 s: Shuts down at 3:45")
  tab.press("tab")
  tab.press("right")
  tab.press("right")
  wait(1s)
  expect tab.texts(role(:tooltip)) == ["Too cold waits 6 s: Shuts down at 3:46"]
}
