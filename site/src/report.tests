import test_tabs { BrowserTab, css, open_tab }
import ./page_helpers { go_to, open_quiet_cruise, outcome, pick, run_now, time_shown }

with test_tabs

// What “So far” says at each of these seconds. `only` picks out one of the tallies.
fn tallies_at(tab: BrowserTab, seconds: [Int], only: Str = "li") -> List<Text> {
  seconds.map(second => {
    go_to(tab, second)
    tab.texts(css(".tallies {only}")).join(", ")
  })
}

test "the report says who interrupted whom, and a row leads to its moment" {
  tab = open_tab("/")
  expect tab.texts(css(".cuts button > span")) == [
    "#2 Swap heater interrupted #1 Swap sensor",
    "#4 Shed loads interrupted #3 Swap radio",
    "#7 Shed loads interrupted #6 Swap heater",
    "#9 Shed loads interrupted #8 Swap heater",
    "#11 Shed loads interrupted #10 Swap heater",
    "#13 Shed loads interrupted #12 Swap heater",
  ]
  expect tab.texts(css(".cuts time")) == ["0:35", "0:56", "1:49", "2:21", "2:49", "3:17"]
  tab.click(css(".cuts li:nth-child(2) button"))
  expect time_shown(tab) == "T+0:56" and tab.count(css(".cuts .ahead")) == 4
}

test "the tallies count only what has happened by the playhead" {
  tab = open_tab("/")
  expect tallies_at(tab, [20, 21, 35, 134, 135, 140, 141]) == [
    "0 interruptions, 0 cycles, 0 wrongly abandoned",
    "0 interruptions, 0 cycles, 1 wrongly abandoned",
    "1 interruption, 0 cycles, 1 wrongly abandoned",
    "3 interruptions, 0 cycles, 3 wrongly abandoned",
    "3 interruptions, 1 cycle, 3 wrongly abandoned",
    "3 interruptions, 1 cycle, 3 wrongly abandoned",
    "4 interruptions, 1 cycle, 3 wrongly abandoned",
  ]
}

test "the tally counts a cycle once it has run, though a longer one takes it in later" {
  tab = open_tab("/?flight=blank")
  tab.click("Eclipse")
  run_now(tab, 6, :off_target)
  up_to_170 = [63, 64, 144, 145, 170]
  tallied: List<Text> = ["0 cycles", "1 cycle", "1 cycle", "2 cycles", "2 cycles"]
  expect tallies_at(tab, up_to_170, only: ".cycles") == tallied
  expect tallies_at(tab, [171, 172, 173, 240], only: ".cycles")
    == ["1 cycle", "1 cycle", "2 cycles", "2 cycles"]
  expect tab.texts(css(".report .cycles time")) == ["2:51", "2:25"]

  go_to(tab, 170)
  tab.click("Too cold monitor")
  expect tallies_at(tab, up_to_170, only: ".cycles") == tallied
  expect tallies_at(tab, [171, 240], only: ".cycles") == ["3 cycles", "3 cycles"]
}

test "a cycle is named in the report, and framed in its lanes" {
  tab = open_tab("/")
  expect tab.has_text(css(".report .cycles"), "Swap heater → Shed loads → again")
  expect tab.texts(css(".cycles small"))
    == ["4 full laps. The first recovery starts at 1:40, and the last at 3:43."]
  expect tab.count(css(".cycle-band")) == 2
}

test "each cycle has its own number in the list" {
  tab = open_tab("/?flight=long_night")
  expect tab.texts(css(".cycles .tag")) == ["↻ Cycle 1", "↻ Cycle 2", "↻ Cycle 3", "↻ Cycle 4"]
  expect tab.has_text(css(".cycles li:nth-child(2)"), "Cycle 2 Swap heater → Swap sensor → again")
}

test "healthy units are listed apart from those that really failed" {
  tab = open_tab("/")
  expect tab.texts(css(".wrongly b:first-child")) == ["Sensor A", "Heater A", "Radio A"]
  expect tab.count(css(".rightly")) == 0
  tab.type("Case", "Case 3: The last radio")
  go_to(tab, 50)
  pick(tab, "Radio A", "Clear its failed mark")
  expect tab.texts(css(".wrongly b")) == ["Radio A", "#1 Swap radio"]
  expect tab.texts(css(".wrongly small"))
    == ["It was in working order. A reviewer cleared its mark at 0:50."]
  expect tab.texts(css(".rightly b")) == ["Radio B", "#3 Swap radio"]
  expect tab.texts(css(".rightly small")) == ["It was dead."]
  expect tallies_at(tab, [240])[0] == "0 interruptions, 1 cycle, 1 wrongly abandoned"
}

test "a unit that's abandoned twice is one unit in the tally, as it is in the ending" {
  tab = open_tab("/?flight=blank")
  for (at, unit) in [(10, "Radio A"), (50, "Radio B"), (90, "Radio A")] {
    go_to(tab, at)
    pick(tab, unit, "Glitch it for 10 s")
    go_to(tab, at + 30)
    pick(tab, unit, "Clear its failed mark")
  }

  expect tab.texts(css(".wrongly b:first-child")) == ["Radio A", "Radio B", "Radio A"]
  expect outcome(tab) == "Recovers, but abandons 2 healthy units"
  expect tallies_at(tab, [240])[0].ends_with(", 2 wrongly abandoned")
}

test "a glitch is told apart from a short, and only the short justifies giving a unit up" {
  tab = open_tab("/?flight=blank")
  go_to(tab, 10)
  pick(tab, "Radio A", "Glitch it for 10 s")
  expect tab.texts(css(".wrongly small")) == ["It had only a glitch, which was about to pass."]
  pick(tab, "Radio A", "Short it, to drain power")
  expect tab.texts(css(".rightly small"))[0] == "It had a short."
  expect not tab.texts(css(".wrongly b")).has("Radio A")
}

test "a quiet flight says that it has nothing to report" {
  tab = open_tab("/")
  expect tab.count(css(".report p")) == 0
  open_quiet_cruise(tab)
  expect tab.count(css(".report p")) == 3 and tab.count(css(".report li")) == 0
}
