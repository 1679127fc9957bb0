import test_tabs { BrowserTab, css, open_tab, wait }
import ./page_helpers {
  go_to, open_copied_link, open_quiet_cruise, outcome, pick, script_lines, time_shown,
}

with test_tabs

fn fix_shown(tab: BrowserTab) -> Text { tab.texts(css(".fix"))[0] }

fn strike_shown(tab: BrowserTab) -> Text { tab.texts(css(".strike span"))[0] }

test "the panel says how the fix differs from the usual settings" {
  tab = open_tab("/")
  expect fix_shown(tab) == "The fix: The usual settings."
  tab.type("Case", "Case 5: Too patient")
  expect fix_shown(tab) == "The fix: Too cold waits 20 s (usually 4 s)."
  go_to(tab, 30)
  tab.click("Too cold monitor")
  tab.click("Low battery monitor")
  expect fix_shown(tab)
    == "The fix: Low battery is off. Too cold waits 20 s (usually 4 s) and is off."
}

test "a change that comes after the shutdown is part of the fix" {
  tab = open_tab("/?flight=blank")
  go_to(tab, 230)
  tab.click("Too hot monitor")
  go_to(tab, 0)
  pick(tab, "Sensor A", "Short it, to drain power")
  pick(tab, "Sensor B", "Short it, to drain power")
  expect script_lines(tab).last() == "3:50 “Too hot” is disabled (after the shutdown)"
  expect fix_shown(tab) == "The fix: Too hot is off."
}

test "the link keeps the strike time, a reset puts back 0:10, and a drag is one step to undo" {
  tab = open_tab("/?flight=blank")
  tab.resize(1440, 900)
  width = tab.bounding_box("Strike time").width
  tab.point_at("Strike time", width * 0.9, 8.0)
  tab.pointer_down()
  for share in [0.7, 0.3, 0.5] { tab.point_at("Strike time", width * share, 8.0) }
  tab.pointer_up()
  expect strike_shown(tab) == "Strike time: 1:00"
  expect tab.is_visible("Nothing has been done to this probe yet.")

  other = open_copied_link(tab)
  expect strike_shown(other) == "Strike time: 1:00" and other.value("Case") == "blank"

  shown = ["Reset case", "Undo", "Undo", "Redo"].map(button => {
    tab.click(button)
    tab.value("Strike time")
  })

  expect shown == ["10", "60", "10", "60"]
}

test "a link from before there was a strike time opens with 0:10, and flies as it did" {
  link =
    "eyJjYXNlIjoic2h1dGRvd24iLCJzY3JpcHQiOnsiZW50cmllcyI6W3siYXQiOjAsImNvbW1hbmQiOnsiaW5qZWN0Ijp"
      + "beyJraW5kIjoiaGVhdGVyIiwic2lkZSI6ImIifSwic2hvcnQiXX19LHsiYXQiOjEwLCJjb21tYW5kIjp7ImluamVjd"
      + "CI6W3sia2luZCI6InNlbnNvciIsInNpZGUiOiJhIn0sImdsaXRjaCJdfX0seyJhdCI6NjAsImNvbW1hbmQiOnsic2V"
      + "0X2VuYWJsZWQiOlsib2ZmX3RhcmdldCIsZmFsc2VdfX1dfX0="
  tab = open_tab("/")
  tab.type("Strike time", "45")
  tab.visit("/?flight=shutdown#{link}")
  expect strike_shown(tab) == "Strike time: 0:10" and outcome(tab) == "Shuts down at 3:45"
  expect script_lines(tab).last() == "1:00 “Off target” is disabled"
}

test "the strike time leaves the flight and the playhead alone, in flight or at the end" {
  tab = open_tab("/")
  lines = script_lines(tab)
  tab.click("Fly")
  wait(1100ms)
  tab.type("Strike time", "120")
  expect time_shown(tab) == "T+0:05" and tab.is_visible("Pause")
  tab.click("Skip to the end")
  tab.type("Strike time", "0")
  expect strike_shown(tab) == "Strike time: 0:00" and time_shown(tab) == "T+3:45"
  expect script_lines(tab) == lines and outcome(tab) == "Shuts down at 3:45"
}

test "a change to the script keeps the strike time, and another case puts back 0:10" {
  tab = open_tab("/")
  tab.type("Strike time", "75")
  tab.click("Eclipse")
  tab.type("Too hot waiting time", "9")
  tab.click("Remove 0:00 Heater B gets a short")
  tab.reload()
  expect strike_shown(tab) == "Strike time: 1:15"
  open_quiet_cruise(tab)
  expect strike_shown(tab) == "Strike time: 0:10" and tab.address() == "/?flight=blank"
}
