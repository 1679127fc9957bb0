import test_tabs { BrowserTab, css, open_tab, wait }
import ./page_helpers { go_to, open_quiet_cruise, outcome, pick, reading_at, script_lines }

with test_tabs

// Radios A and B, then the heaters, then the sensors.
fn duties(tab: BrowserTab) -> List<Text> { tab.texts(css(".unit .duty")) }

fn healths(tab: BrowserTab) -> List<Text> { tab.texts(css(".unit .health")) }

test "the rack sets what the probe believes beside the truth" {
  tab = open_tab("/")
  go_to(tab, 15)
  expect duties(tab) == ["In use", "Spare", "In use", "Spare", "In use", "Spare"]
  expect healths(tab) == ["Healthy", "Healthy", "Healthy", "Short", "Glitch", "Healthy"]
  go_to(tab, 23)
  expect duties(tab) == ["In use", "Spare", "Switched off", "Spare", "Marked failed", "In use"]
  expect healths(tab)[4] == "Healthy"
}

test "both radios can be killed in flight, and only the first is ever marked failed" {
  tab = open_tab("/")
  open_quiet_cruise(tab)
  tab.click("Fly")
  wait(1s)
  pick(tab, "Radio A", "Kill it")
  wait(6s)
  expect duties(tab)[..2] == ["Marked failed", "In use"]
  pick(tab, "Radio B", "Kill it")
  wait(1m)
  expect healths(tab)[..2] == ["Dead", "Dead"] and duties(tab)[0] == "Marked failed"
  expect duties(tab)[1] != "Marked failed" and tab.count(css(".bar")) > 10
}

test "a repair in time heads off the recovery" {
  tab = open_tab("/")
  tab.type("Case", "Case 2: A textbook rescue")
  go_to(tab, 15)
  expect tab.count(css(".bar")) == 1
  pick(tab, "Radio A", "Repair it")
  expect tab.count(css(".bar")) == 0 and healths(tab)[0] == "Healthy"
}

test "clearing a mark brings the good radio back" {
  tab = open_tab("/")
  tab.type("Case", "Case 3: The last radio")
  go_to(tab, 50)
  pick(tab, "Radio A", "Clear its failed mark")
  expect duties(tab)[0] == "Spare"
  go_to(tab, 100)
  expect duties(tab)[..2] == ["In use", "Marked failed"]
}

test "a menu offers only what would do something, even if the flight ends while it's open" {
  tab = open_tab("/")
  go_to(tab, 220)
  tab.click("Fly")
  tab.click("Sensor B")
  expect tab.is_disabled("Repair it") and tab.is_disabled("Clear its failed mark")
  expect not tab.is_disabled("Kill it")
  wait(2s)
  expect tab.is_disabled("Kill it") and tab.is_visible("Rewind to change anything")
}

test "noise from outside costs a healthy radio" {
  tab = open_tab("/")
  open_quiet_cruise(tab)
  tab.click("Solar noise")
  expect tab.texts(css(".under-way")) == ["Solar noise"]
  expect outcome(tab) == "Recovers, but abandons 1 healthy unit"
}

// The short has to be added first, while Radio B's menu still offers it.
fn short_a_dead_spare() -> BrowserTab {
  tab = open_tab("/?flight=textbook")
  go_to(tab, 100)
  pick(tab, "Radio B", "Short it, to drain power")
  go_to(tab, 40)
  pick(tab, "Radio B", "Kill it")
  tab
}

test "a dead radio that's shorted stays dead" {
  tab = short_a_dead_spare()
  expect reading_at(tab, 112, :signal) == "0.0%" and reading_at(tab, 112, :battery) == "99.6%"
  expect healths(tab)[1] == "Dead"
  expect script_lines(tab).last() == "1:40 Radio B gets a short (already dead)"
  expect tab.count(css(".bar")) == 12 and tab.count(css(`.bar[aria-label*="Swap radio"]`)) == 12
}

test "a dead unit's menu offers a repair, and no fault" {
  tab = short_a_dead_spare()
  for second in [40, 112] {
    go_to(tab, second)
    tab.click("Radio B")
    expect tab.is_disabled("Glitch it for 10 s") and tab.is_disabled("Kill it")
    expect tab.is_disabled("Short it, to drain power") and not tab.is_disabled("Repair it")
    tab.press("escape")
  }
}

test "a short that was given to a dead unit doesn't come back after its repair" {
  tab = short_a_dead_spare()
  go_to(tab, 140)
  pick(tab, "Radio B", "Repair it")
  expect reading_at(tab, 141, :signal) == "97.5%" and reading_at(tab, 141, :battery) == "100.0%"
  expect healths(tab)[1] == "Healthy" and tab.count(css(".bar")) == 6
  expect outcome(tab) == "Ends well, with no healthy unit abandoned"
}

test "a unit that's killed and then shorted is abandoned as dead, and without the kill is short" {
  tab = open_tab("/?flight=blank")
  go_to(tab, 12)
  pick(tab, "Radio A", "Short it, to drain power")
  go_to(tab, 10)
  pick(tab, "Radio A", "Kill it")
  expect tab.is_visible("#1 Swap radio at 0:16")
  expect tab.texts(css(".rightly time")) == ["0:19"]
    and tab.texts(css(".rightly b"))[0] == "Radio A"
  expect tab.texts(css(".rightly small")) == ["It was dead."]
  expect outcome(tab) == "Ends well, with no healthy unit abandoned"
  expect script_lines(tab) == ["0:10 Radio A dies", "0:12 Radio A gets a short (already dead)"]
  tab.click("Remove 0:10 Radio A dies")
  go_to(tab, 13)
  expect script_lines(tab) == ["0:12 Radio A gets a short"] and healths(tab)[0] == "Short"
}

test "killing a shorted unit makes it dead, and ends its drain" {
  tab = open_tab("/?flight=blank")
  go_to(tab, 10)
  pick(tab, "Radio A", "Short it, to drain power")
  go_to(tab, 15)
  pick(tab, "Radio A", "Kill it")
  expect script_lines(tab) == ["0:10 Radio A gets a short", "0:15 Radio A dies"]
  expect reading_at(tab, 15, :battery) == "51.5%" and reading_at(tab, 16, :battery) == "51.8%"
  expect healths(tab)[0] == "Dead" and tab.is_visible("#1 Swap radio at 0:21")
}
