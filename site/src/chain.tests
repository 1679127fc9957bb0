import test_tabs { css, open_tab }
import ./page_helpers { open_quiet_cruise, run_now, time_shown, tree_level }

with test_tabs

test "each recovery is listed under its cause, and leads to its start" {
  tab = open_tab("/")
  tab.type("Case", "Case 5: Too patient")
  expect tree_level(tab, 1) == ["#1 Swap heater", "#2 Swap sensor"]
  expect tree_level(tab, 2) == ["#3 Swap heater", "#4 Swap sensor"]
  expect tab.texts(css(`.chain [aria-level="1"] small`))
    == ["0:41 · Ran to its end", "0:53 · Interrupted by #3 Swap heater"]
  expect tab.count(css(".chain b")) == 11
  tab.click(css(".chain b", text: "#4 Swap sensor"))
  expect time_shown(tab) == "T+1:24"
  open_quiet_cruise(tab)
  expect tab.is_visible("No recovery runs in this flight.")
}

test "a recovery by hand is at the top level, even when another has spoiled its reading" {
  tab = open_tab("/?flight=blank")
  run_now(tab, 20, :low_battery)
  run_now(tab, 24, :no_signal)
  expect tree_level(tab, 1) == ["#1 Shed loads", "#3 Swap radio"]
  expect tab.texts(css(".chain small")) == [
    "0:21 · by hand · Ran to its end",
    "0:47 · Ran to its end",
    "0:59 · by hand · Ran to its end",
  ]
}

test "shedding loads three times by hand makes three families, and one cycle of nine" {
  tab = open_tab("/?flight=blank")
  for second in [20, 90, 160] { run_now(tab, second, :low_battery) }
  expect tab.is_visible("#4 Shed loads at 1:31, by hand")
  expect tab.is_visible("#7 Shed loads at 2:41, by hand")
  expect tree_level(tab, 1) == ["#1 Shed loads", "#4 Shed loads", "#7 Shed loads"]
  expect tree_level(tab, 2) == [
    "#2 Swap heater", "#3 Swap radio", "#5 Swap heater", "#6 Swap radio", "#8 Swap heater",
    "#9 Swap radio",
  ]
  expect tab.texts(css(".chain b")).map(name => name[..2]).join("") == "#1#2#3#4#5#6#7#8#9"
  expect tab.texts(css(".report .cycles b")) == ["Shed loads", "Swap heater", "Swap radio"]
  expect tab.texts(css(".cycles small"))
    == ["3 full laps. The first recovery starts at 0:21, and the last at 3:19."]
}
