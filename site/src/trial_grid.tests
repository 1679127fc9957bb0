import test_tabs { BrowserTab, css, open_tab, role, wait }
import ./helpers { counted, outcome, pick, switch_off_too_late, trial_counts }

with test_tabs

// Rows and columns are counted from 1, as a reader would.
fn square(row: Int, column: Int) -> Text {
  css(".trial-grid tbody tr:nth-child({row}) td:nth-child({column + 1}) .trial")
}

fn endings_shown(tab: BrowserTab) -> List<Int> {
  tones: List<Text> = ["sound", "wasteful", "unsettled", "shut-down"]
  tones.map(tone => tab.count(css(".trial .{tone}")))
}

test "the grid has the usual settings' endings, and injecting a fault changes nothing in it" {
  tab = open_tab("/")
  wait(1s)
  expect endings_shown(tab) == [22, 12, 12, 31] and trial_counts(tab) == counted(22, 0, 0)
  expect tab.count(css(".trial.better, .trial.worse, .verdict li")) == 0
  expect tab.name_of(square(7, 5)) == "Sensor A's glitch, with Heater B shorted: Shuts down at 3:45"
  expect tab.texts(square(7, 1)) == ["3"]

  before = tab.texts(css(".fix-panel"))
  pick(tab, "Radio A", "Kill it")
  expect tab.texts(css(".fix-panel")) == before and endings_shown(tab) == [22, 12, 12, 31]
  wait(1s)
  expect tab.texts(css(".fix-panel")) == before
}

test "the rows and columns are headed in the order of their squares" {
  tab = open_tab("/")
  troubles = tab.texts(css(".trial-grid td:first-child"))
  expect troubles == [
    "Radio A's glitch", "Radio A's death", "Radio A's short",
    "Heater A's glitch", "Heater A's death", "Heater A's short",
    "Sensor A's glitch", "Sensor A's death", "Sensor A's short", "Eclipse", "Solar noise",
  ]
  spares = tab.texts(css(".trial-grid th + th")).map(it => it.replace("Nothing", "nothing"))
  expect spares == [
    "nothing hidden", "Radio B dead", "Radio B shorted", "Heater B dead", "Heater B shorted",
    "Sensor B dead", "Sensor B shorted",
  ]
  wait(1s)
  for row, trouble in troubles {
    for column, spare in spares {
      expect tab.name_of(square(row + 1, column + 1)).starts_with("{trouble}, with {spare}: ")
    }
  }
}

test "a switch that's too late for the flight is judged from launch, and the worse are listed" {
  tab = open_tab("/")
  switch_off_too_late(tab)
  expect outcome(tab) == "Shuts down at 3:45" and trial_counts(tab) == counted(29, 10, 3)
  expect tab.count(css(".trial.better")) == 10 and tab.count(css(".trial.worse")) == 3
  expect tab.texts(css(".verdict li > span")) == [
    "Sensor A's death, with nothing hidden: Shuts down at 2:35.",
    "Sensor A's death, with Radio B dead: Shuts down at 2:35.",
    "Sensor A's death, with Heater B dead: Shuts down at 2:35.",
  ]
  expect tab.texts(css(".verdict li small")) == [
    "Usually: Recovers, but abandons 2 healthy units.",
    "Usually: Survives, but has bad readings in its last minute.",
    "Usually: Survives, but has bad readings in its last minute.",
  ]

  // An earlier shutdown is no worse than a later one.
  expect tab.name_of(square(8, 3)) == "Sensor A's death, with Radio B shorted: Shuts down at 1:34"
  tab.click("Undo")
  wait(1s)
  expect tab.name_of(square(8, 3)) == "Sensor A's death, with Radio B shorted: Shuts down at 3:12"
}

test "the pointer is told both endings of a better or a worse square" {
  tab = open_tab("/")
  tab.resize(1440, 900)
  switch_off_too_late(tab)

  // Scrolling dismisses a tooltip, so get that over with.
  tab.hover(css(".marks"))
  wait(1s)
  tips = [square(8, 1), square(7, 5)].flat_map(target => {
    tab.hover(target)
    wait(1s)
    tab.texts(role(:tooltip))
  })

  expect tips == [
    "Sensor A's death, with nothing hidden: Shuts down at 2:35. "
      + "Worse than with the usual settings: Recovers, but abandons 2 healthy units",
    "Sensor A's glitch, with Heater B shorted: Ends well, with no healthy unit abandoned. "
      + "Better than with the usual settings: Shuts down at 3:45",
  ]
}

test "the trials follow the strike time" {
  tab = open_tab("/?flight=blank")
  eclipses = [0, 10, 90, 60].map(second => {
    tab.type("Strike time", "{second}")
    wait(1s)
    tab.name_of(square(10, 1))
  })

  expect eclipses == [
    "Eclipse, with nothing hidden: Shuts down at 3:22",
    "Eclipse, with nothing hidden: Survives, but has bad readings in its last minute",
    "Eclipse, with nothing hidden: Ends well, with no healthy unit abandoned",
    "Eclipse, with nothing hidden: Recovers, but abandons 2 healthy units",
  ]
  expect endings_shown(tab)[3] == 21 and tab.count(css(".trial.better, .trial.worse")) == 0
}

test "no ending, mark, count or list is shown for another fix or strike time" {
  tab = open_tab("/?flight=too_patient")
  wait(1s)
  expect trial_counts(tab) == counted(22, 18, 6) and tab.count(css(".verdict li")) == 6
  expect tab.texts(css(".verdict li > span"))[0]
    == "Heater A's death, with nothing hidden: Shuts down at 3:06."

  tab.type(each("Strike time", "Too cold waiting time"), "4")
  expect endings_shown(tab) == [0, 0, 0, 0] and trial_counts(tab) == "Flying the trials…"
  expect tab.count(css(".trial.better, .trial.worse, .verdict li")) == 0
  expect tab.name_of(square(5, 1)) == "Heater A's death, with nothing hidden: Still being flown"
  wait(1s)
  expect endings_shown(tab).sum() == 77
}

test "a phone shows all seven columns, with squares that a finger can hit" {
  tab = open_tab("/?flight=too_patient")
  tab.resize(360, 800)
  wait(1s)
  expect not tab.overflows_horizontally(css("html"))
  expect not tab.overflows_horizontally(css(".trial-grid"))
  squares = tab.bounding_boxes(css(".trial"))
  expect squares.size == 77 and squares.all(it => it.width >= 24.0 and it.height >= 24.0)
  headings = tab.bounding_boxes(css(".trial-grid .heading"))
  for i in 1..headings.size { expect not headings[i].overlaps(headings[i - 1]) }
}
