import test_tabs { BrowserTab, css, open_tab }
import ./page_helpers { go_to, open_quiet_cruise, pick, run_now, tree_level }

with test_tabs

fn heading(tab: BrowserTab) -> List<Text> { tab.texts(css(".inspector h2 > *")) }

fn account(tab: BrowserTab) -> Text { tab.texts(css(".inspector p"))[0] }

test "before any recovery, it says when the first comes, if one does" {
  tab = open_tab("/")
  expect account(tab).starts_with("The first comes at 0:19.")
  open_quiet_cruise(tab)
  expect tab.is_visible("No monitor trips in this flight")
}

test "steps light up as they're taken, and those that an interruption costs are struck out" {
  tab = open_tab("/")
  go_to(tab, 21)
  expect heading(tab) == ["#1 Swap sensor", "Running"]
  expect account(tab)
    .ends_with("4 bad readings in a row. The injected faults were enough to trip it.")
  expect tab.texts(css(".sequence .done")) == ["Sensor off", "Heater off", "Mark Sensor A failed"]
  expect tab.texts(css(".sequence .skipped")) == ["Heater on"]
}

test "a queued recovery tells of its wait, and of what set it off" {
  tab = open_tab("/")
  go_to(tab, 47)
  expect account(tab)
    == "“No signal” tripped at 0:34, having waited for 6 bad readings in a row. "
      + "It was queued for 13 s. Set off by #1 Swap sensor: had the protection stopped before that, "
      + "this trip wouldn't have happened."
}

test "it owns up when the probe would have died without the recovery that's blamed" {
  tab = open_tab("/")
  go_to(tab, 135)
  expect heading(tab)[0] == "#8 Swap heater"
  expect account(tab).ends_with(
    "Set off by #7 Shed loads: had the protection stopped before that, and let #6 Swap heater "
      + "finish, this trip wouldn't have happened, though the battery would have run out at 2:00."
  )
  go_to(tab, 195)
  expect account(tab).contains("though the battery would have run out at 2:3")
}

test "the last unit of a pair is shown being kept" {
  tab = open_tab("/")
  tab.type("Case", "Case 3: The last radio")
  go_to(tab, 55)
  expect heading(tab) == ["#2 Swap radio", "Ran to its end"]
  expect tab.texts(css(".sequence .done"))
    == ["Radio off", "Keep Radio B, the last one", "Radio B on"]
}

test "a recovery that the shutdown cuts off takes no more steps" {
  tab = open_tab("/")
  tab.click("Skip to the end")
  expect heading(tab) == ["#14 Swap heater", "Cut off by the shutdown"]
  expect tab.texts(css(".sequence .skipped")) == ["Change heater", "Heater on"]
}

test "a trip can take just one reading, and its recovery can outlast the flight" {
  tab = open_tab("/?flight=blank")
  tab.type("No signal waiting time", "1")
  go_to(tab, 230)
  pick(tab, "Radio A", "Kill it")
  go_to(tab, 231)
  expect account(tab).starts_with("“No signal” tripped at 3:51, having waited for 1 bad reading.")
  expect tab.texts(css(".chain small")) == ["3:51 · Still running at the end"]
}

test "pausing on a recovery draws the flight without it" {
  tab = open_tab("/")
  go_to(tab, 25)
  line = tab.attribute(css(".lane.alarm-too_cold .alternative"), "d") else ""
  expect line.starts_with("M19 30.4L20 30.4") and line.ends_with("L225 30.4")
  tab.click("Fly")
  expect tab.count(css(".alternative")) == 0
}

test "the flight without a recovery is drawn only until its battery runs out" {
  tab = open_tab("/")
  go_to(tab, 109)
  line = tab.attribute(css(".lane.alarm-low_battery .alternative"), "d") else ""
  expect line.starts_with("M109 ") and line.ends_with("L120 64.0")
}

test "without the recovery that interrupted it, a sweep goes on" {
  tab = open_tab("/?flight=long_night")
  tab.click("#8 Swap heater at 2:10")

  // A pointing error of 39.7° is drawn at a height of 8.4, and one of 18.7° at 37.8.
  expect (tab.attribute(css(".lane.alarm-off_target .alternative"), "d") else "").contains(
    "L135 8.4L"
  )
  expect (tab.attribute(css(".lane.alarm-off_target .trace"), "d") else "").contains("L135 37.8L")
}

test "a recovery by hand tells when it was asked for and how long it waited, and blames nothing" {
  tab = open_tab("/?flight=textbook")
  run_now(tab, 12, :too_cold)
  run_now(tab, 14, :no_signal)
  tab.click("#1 Swap heater at 0:13, by hand")
  expect account(tab) == "Run by hand: a reviewer asked for it at 0:12."
  tab.click("#2 Swap radio at 0:25, by hand")
  expect account(tab) == "Run by hand: a reviewer asked for it at 0:14. It was queued for 10 s."
}

test "a trip that an interruption caused is put down to the recovery that cut in" {
  tab = open_tab("/?flight=textbook")
  run_now(tab, 21, :low_battery)
  tab.click(css(".chain b", text: "#4 Swap radio"))
  expect account(tab).starts_with("“No signal” tripped at 0:28")
  expect account(tab).ends_with(
    "Set off by #2 Shed loads: had the protection stopped before that, "
      + "and let #1 Swap radio finish, this trip wouldn't have happened."
  )
  expect tree_level(tab, 1) == ["#1 Swap radio", "#2 Shed loads"]
  expect tree_level(tab, 2) == ["#3 Swap heater", "#4 Swap radio"]

  // A signal of 97.5% is drawn at a height of 9.4.
  tab.click("#2 Shed loads at 0:22, by hand")
  expect tab.attribute(css(".lane.alarm-no_signal .alternative"), "d")
    == "M22 64.0" + List.filled_by(218, i => "L{23 + i} 9.4").join("")
}
