import test_tabs { BrowserTab, css, open_tab, role, wait }
import ./page_helpers { counted, go_to, outcome, pick, script_lines, time_shown, trial_counts }

with test_tabs

// Rows and columns are counted from 1, as a reader would.
fn square(row: Int, column: Int) -> Text {
  css(".trial-grid tbody tr:nth-child({row}) td:nth-child({column + 1}) .trial")
}

fn endings_shown(tab: BrowserTab) -> List<Int> {
  tones: List<Text> = ["sound", "wasteful", "unsettled", "shut-down"]
  tones.map(tone => tab.count(css(".trial .{tone}")))
}

// Switches “Off target” off at 1:00, which is too late to save the first case but is in the fix.
fn switch_off_too_late(tab: BrowserTab) {
  go_to(tab, 60)
  tab.click("Off target monitor")
  wait(1s)
}

test "the grid has the usual settings' endings, and injecting a fault changes nothing in it" {
  tab = open_tab("/")
  wait(1s)
  expect endings_shown(tab) == [22, 12, 12, 31] and trial_counts(tab) == counted(22, 0, 0)
  expect tab.count(css(".trial.better, .trial.worse, .verdict li")) == 0
  expect tab.name_of(square(7, 5)) == "Sensor A's glitch, with Heater B shorted: Shuts down at 3:45"
  expect tab.texts(square(7, 1)) == ["3"]

  before = tab.texts(css(".fix-panel"))
  pick(tab, "Radio A", "Kill it")
  expect tab.texts(css(".fix-panel")) == before and endings_shown(tab) == [22, 12, 12, 31]
  wait(1s)
  expect tab.texts(css(".fix-panel")) == before
}

test "the rows and columns are headed in the order of their squares" {
  tab = open_tab("/")
  troubles = tab.texts(css(".trial-grid td:first-child"))
  expect troubles == [
    "Radio A's glitch", "Radio A's death", "Radio A's short",
    "Heater A's glitch", "Heater A's death", "Heater A's short",
    "Sensor A's glitch", "Sensor A's death", "Sensor A's short", "Eclipse", "Solar noise",
  ]
  spares = tab.texts(css(".trial-grid th + th")).map(it => it.replace("Nothing", "nothing"))
  expect spares == [
    "nothing hidden", "Radio B dead", "Radio B shorted", "Heater B dead", "Heater B shorted",
    "Sensor B dead", "Sensor B shorted",
  ]
  wait(1s)
  for row, trouble in troubles {
    for column, spare in spares {
      expect tab.name_of(square(row + 1, column + 1)).starts_with("{trouble}, with {spare}: ")
    }
  }
}

test "a switch that's too late for the flight is judged from launch, and the worse are listed" {
  tab = open_tab("/")
  switch_off_too_late(tab)
  expect outcome(tab) == "Shuts down at 3:45" and trial_counts(tab) == counted(29, 10, 3)
  expect tab.count(css(".trial.better")) == 10 and tab.count(css(".trial.worse")) == 3
  expect tab.texts(css(".verdict li > span")) == [
    "Sensor A's death, with nothing hidden: Shuts down at 2:35.",
    "Sensor A's death, with Radio B dead: Shuts down at 2:35.",
    "Sensor A's death, with Heater B dead: Shuts down at 2:35.",
  ]
  expect tab.texts(css(".verdict li small")) == [
    "Usually: Recovers, but abandons 2 healthy units.",
    "Usually: Survives, but has bad readings in its last minute.",
    "Usually: Survives, but has bad readings in its last minute.",
  ]

  // An earlier shutdown is no worse than a later one.
  expect tab.name_of(square(8, 3)) == "Sensor A's death, with Radio B shorted: Shuts down at 1:34"
  tab.click("Undo")
  wait(1s)
  expect tab.name_of(square(8, 3)) == "Sensor A's death, with Radio B shorted: Shuts down at 3:12"
}

test "the pointer is told both endings of a better or a worse square" {
  tab = open_tab("/")
  tab.resize(1440, 900)
  switch_off_too_late(tab)

  // Scrolling dismisses a tooltip, so get that over with.
  tab.hover(css(".marks"))
  wait(1s)
  tips = [square(8, 1), square(7, 5)].flat_map(target => {
    tab.hover(target)
    wait(1s)
    tab.texts(role(:tooltip))
  })

  expect tips == [
    "Sensor A's death, with nothing hidden: Shuts down at 2:35. "
      + "Worse than with the usual settings: Recovers, but abandons 2 healthy units",
    "Sensor A's glitch, with Heater B shorted: Ends well, with no healthy unit abandoned. "
      + "Better than with the usual settings: Shuts down at 3:45",
  ]
}

test "the trials follow the strike time" {
  tab = open_tab("/?flight=blank")
  eclipses = [0, 10, 90, 60].map(second => {
    tab.type("Strike time", "{second}")
    wait(1s)
    tab.name_of(square(10, 1))
  })

  expect eclipses == [
    "Eclipse, with nothing hidden: Shuts down at 3:22",
    "Eclipse, with nothing hidden: Survives, but has bad readings in its last minute",
    "Eclipse, with nothing hidden: Ends well, with no healthy unit abandoned",
    "Eclipse, with nothing hidden: Recovers, but abandons 2 healthy units",
  ]
  expect endings_shown(tab)[3] == 21 and tab.count(css(".trial.better, .trial.worse")) == 0
}

test "no ending, mark, count or list is shown for another fix or strike time" {
  tab = open_tab("/?flight=too_patient")
  wait(1s)
  expect trial_counts(tab) == counted(22, 18, 6) and tab.count(css(".verdict li")) == 6
  expect tab.texts(css(".verdict li > span"))[0]
    == "Heater A's death, with nothing hidden: Shuts down at 3:06."

  tab.type(each("Strike time", "Too cold waiting time"), "4")
  expect endings_shown(tab) == [0, 0, 0, 0] and trial_counts(tab) == "Flying the trials…"
  expect tab.count(css(".trial.better, .trial.worse, .verdict li")) == 0
  expect tab.name_of(square(5, 1)) == "Heater A's death, with nothing hidden: Still being flown"
  wait(1s)
  expect endings_shown(tab).sum() == 77
}

test "a phone shows all seven columns, with squares that a finger can hit" {
  tab = open_tab("/?flight=too_patient")
  tab.resize(360, 800)
  wait(1s)
  expect not tab.overflows_horizontally(css("html"))
  expect not tab.overflows_horizontally(css(".trial-grid"))
  squares = tab.bounding_boxes(css(".trial"))
  expect squares.size == 77 and squares.all(it => it.width >= 24.0 and it.height >= 24.0)
  headings = tab.bounding_boxes(css(".trial-grid .heading"))
  for i in 1..headings.size { expect not headings[i].overlaps(headings[i - 1]) }
}

test "picking a square opens its trial in A quiet cruise, and one Undo comes back" {
  tab = open_tab("/")
  switch_off_too_late(tab)
  (panel, lines) = (tab.texts(css(".fix-panel")), script_lines(tab))
  tab.click(square(8, 1))
  expect tab.value("Case") == "blank" and time_shown(tab) == "T+0:00"
  expect script_lines(tab) == ["0:00 “Off target” is disabled", "0:10 Sensor A dies"]
  expect outcome(tab) == "Shuts down at 2:35" and tab.texts(css(".fix-panel")) == panel
  tab.click("Undo")
  expect tab.value("Case") == "shutdown" and script_lines(tab) == lines
  expect lines.last() == "1:00 “Off target” is disabled"
}

test "every square foretells the ending that picking it gives, and keeps the strike time" {
  set_time_limit(2m)
  tab = open_tab("/?flight=too_patient")
  go_to(tab, 20)
  tab.type("No signal waiting time", "25")
  tab.click("Too hot monitor")
  tab.type("Strike time", "47")
  wait(1s)
  for row in 1..=11 {
    for column in 1..=7 {
      (_, told) = tab.name_of(square(row, column)).cut_text(": ")
      tab.click(square(row, column))
      expect outcome(tab) == (told else "").cut('.').0
    }
  }

  expect tab.value("Strike time") == "47"
  expect script_lines(tab) == [
    "0:00 “Too hot” is disabled",
    "0:00 “Too cold” waits 20 s",
    "0:00 “No signal” waits 25 s",
    "0:00 Sensor B gets a short",
    "0:47 Solar noise for 15 s",
  ]
}

test "the keys move among the squares and tell both endings, and only Enter or Space picks one" {
  tab = open_tab("/")
  tab.resize(1440, 900)
  switch_off_too_late(tab)
  lines = script_lines(tab)
  tab.focus("Strike time")
  tab.press("tab")
  expect tab.is_focused(square(1, 1))
  for key in ["up", "left", "end", "right", "down"] { tab.press(key) }
  expect tab.is_focused(square(2, 7))
  for _ in 0..6 { tab.press("down") }
  for key in ["home", "right"] { tab.press(key) }
  wait(1s)
  expect tab.texts(role(:tooltip)) == [
    "Sensor A's death, with Radio B dead: Shuts down at 2:35. "
      + "Worse than with the usual settings: Survives, but has bad readings in its last minute",
  ]
  expect script_lines(tab) == lines and time_shown(tab) == "T+1:00"

  tab.press("shift+tab")
  expect tab.is_focused("Strike time")
  tab.press("tab")
  tab.press(each("enter", "space"))
  expect outcome(tab) == "Shuts down at 2:35" and tab.is_focused(square(8, 2))
}

test "a tooltip that's open doesn't keep the ending from another fix" {
  tab = open_tab("/")
  tab.resize(1440, 900)
  switch_off_too_late(tab)
  tab.focus(square(7, 1))
  wait(1s)
  tab.press("down")
  wait(1s)
  expect tab.has_text(role(:tooltip), "Shuts down at 2:35")
  tab.press("ctrl+z")
  expect not tab.texts(role(:tooltip)).any(tip => tip.contains("2:35"))
  wait(1s)
  expect not tab.texts(role(:tooltip)).any(tip => tip.contains("2:35") or tip.contains("Still"))
}

test "the keyboard is told a square's ending even if the page has to scroll to it" {
  tab = open_tab("/")
  tab.resize(1440, 260)
  tab.focus("Strike time")
  wait(1s)
  tab.press("tab")
  for key in ["down", "up"] {
    for _ in 0..10 {
      tab.press(key)
      wait(1s)
      expect tab.texts(role(:tooltip)) == [tab.name_of(css(".trial:focus"))]
    }
  }

  expect tab.is_focused(square(1, 1))
}
