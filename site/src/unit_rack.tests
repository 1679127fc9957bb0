import test_tabs { BrowserTab, css, open_tab, wait }
import ./helpers { go_to, open_quiet_cruise, outcome, pick }

with test_tabs

// Radios A and B, then the heaters, then the sensors.
fn duties(tab: BrowserTab) -> List<Text> { tab.texts(css(".unit .duty")) }

fn healths(tab: BrowserTab) -> List<Text> { tab.texts(css(".unit .health")) }

test "the rack sets what the probe believes beside the truth" {
  tab = open_tab("/")
  go_to(tab, 15)
  expect duties(tab) == ["In use", "Spare", "In use", "Spare", "In use", "Spare"]
  expect healths(tab) == ["Healthy", "Healthy", "Healthy", "Short", "Glitch", "Healthy"]
  go_to(tab, 23)
  expect duties(tab) == ["In use", "Spare", "Switched off", "Spare", "Marked failed", "In use"]
  expect healths(tab)[4] == "Healthy"
}

test "both radios can be killed in flight, and only the first is ever marked failed" {
  tab = open_tab("/")
  open_quiet_cruise(tab)
  tab.click("Fly")
  wait(1s)
  pick(tab, "Radio A", "Kill it")
  wait(6s)
  expect duties(tab)[..2] == ["Marked failed", "In use"]
  pick(tab, "Radio B", "Kill it")
  wait(1m)
  expect healths(tab)[..2] == ["Dead", "Dead"] and duties(tab)[0] == "Marked failed"
  expect duties(tab)[1] != "Marked failed" and tab.count(css(".bar")) > 10
}

test "a repair in time heads off the recovery" {
  tab = open_tab("/")
  tab.type("Case", "Case 2: A textbook rescue")
  go_to(tab, 15)
  expect tab.count(css(".bar")) == 1
  pick(tab, "Radio A", "Repair it")
  expect tab.count(css(".bar")) == 0 and healths(tab)[0] == "Healthy"
}

test "clearing a mark brings the good radio back" {
  tab = open_tab("/")
  tab.type("Case", "Case 3: The last radio")
  go_to(tab, 50)
  pick(tab, "Radio A", "Clear its failed mark")
  expect duties(tab)[0] == "Spare"
  go_to(tab, 100)
  expect duties(tab)[..2] == ["In use", "Marked failed"]
}

test "a menu offers only what would do something, even if the flight ends while it's open" {
  tab = open_tab("/")
  go_to(tab, 220)
  tab.click("Fly")
  tab.click("Sensor B")
  expect tab.is_disabled("Repair it") and tab.is_disabled("Clear its failed mark")
  expect not tab.is_disabled("Kill it")
  wait(2s)
  expect tab.is_disabled("Kill it") and tab.is_visible("Rewind to change anything")
}

test "noise from outside costs a healthy radio" {
  tab = open_tab("/")
  open_quiet_cruise(tab)
  tab.click("Solar noise")
  expect tab.texts(css(".under-way")) == ["Solar noise"]
  expect outcome(tab) == "Recovers, but abandons 1 healthy unit"
}
