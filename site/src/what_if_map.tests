import test_tabs { BrowserTab, css, open_tab, role, wait }
import ./alarms { Alarm }
import ./page_helpers { go_to, open_quiet_cruise, outcome, time_shown }

with test_tabs

test "a square foretells the ending that picking it gives" {
  tab = open_tab("/")
  wait(1s)
  expect tab.count(css(".square")) == 155 and tab.count(css(".square.sound")) == 25
  expect tab.is_checked("Too cold waits 4 s: Shuts down at 3:45")
  go_to(tab, 100)
  tab.click("Too cold waits 20 s: Recovers, but abandons 2 healthy units")
  expect outcome(tab) == "Recovers, but abandons 2 healthy units" and time_shown(tab) == "T+0:00"
  expect tab.value("Too cold waiting time") == "20"
  wait(1s)
  tab.click("Off target is off: Ends well, with no healthy unit abandoned")
  expect not tab.is_checked("Off target monitor") and tab.count(css(".bar")) == 0
}

// What each of a row's squares says, from left to right.
fn squares_in(tab: BrowserTab, alarm: Alarm) -> List<Text> {
  row = ".map .alarm-{alarm.name}"
  List.filled_by(tab.count(css("{row} .square")), i => {
    tab.name_of(css("{row} .square:nth-of-type({i + 1}) input"))
  })
}

test "a row has Off first, and then the waits from 1 s to 30 s" {
  tab = open_tab("/")
  wait(1s)
  squares = squares_in(tab, :off_target)
  expect squares[0] == "Off target is off: Ends well, with no healthy unit abandoned"
  expect squares[1..].map(it => Text(it.cut(':').0))
    == List.filled_by(30, i => "Off target waits {i + 1} s")
  expect [squares[1], squares[6], squares[7]] == [
    "Off target waits 1 s: Shuts down at 3:11",
    "Off target waits 6 s: Shuts down at 3:48",
    "Off target waits 7 s: Ends well, with no healthy unit abandoned",
  ]
}

test "no square is chosen for a monitor whose wait changes in flight" {
  tab = open_tab("/")
  go_to(tab, 60)
  tab.type("Off target waiting time", "7")
  wait(1s)
  for alarm in Alarm.all {
    chosen = squares_in(tab, alarm).filter(square => tab.is_checked(square))
    if alarm == :off_target {
      expect chosen.is_empty()
    } else {
      expect chosen.size == 1 and chosen[0].starts_with("{alarm.label} waits {alarm.usual_wait} s:")
    }
  }
}

test "the map says that it's out of date until it has caught up with the script" {
  tab = open_tab("/")
  wait(1s)
  expect tab.count(css(`.map [aria-busy="true"]`)) == 0
  open_quiet_cruise(tab)
  expect tab.count(css(`.map [aria-busy="true"]`)) == 5
  wait(1s)
  expect tab.count(css(`.map [aria-busy="true"]`)) == 0 and tab.count(css(".square.sound")) == 155
}

test "the keyboard is told a square's ending, as the pointer is" {
  tab = open_tab("/")
  tab.resize(1440, 900)
  wait(1s)

  // Scrolling dismisses a tooltip, so bring the whole map into view first.
  tab.hover(css(".map .alarm-no_signal strong"))
  wait(1s)
  tab.hover("Too cold waits 20 s: Recovers, but abandons 2 healthy units")
  wait(1s)
  expect tab.texts(role(:tooltip))
    == ["Too cold waits 20 s: Recovers, but abandons 2 healthy units"]
  tab.hover(css("h1"))
  tab.focus("Too hot waits 4 s: Shuts down at 3:45")
  tab.press("tab")
  tab.press("right")
  tab.press("right")
  wait(1s)
  expect tab.texts(role(:tooltip)) == ["Too cold waits 6 s: Shuts down at 3:46"]
}
