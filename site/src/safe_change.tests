import test_tabs { BrowserTab, css, open_tab, wait }
import ./page_helpers {
  abandoned, counted, go_to, outcome, pick, run_now, script_lines, time_shown, tree_level,
  trial_counts,
}

with test_tabs

const first_offer = "Off target waits 15 s. That betters 10 trials, and worsens none."

fn answer_shown(tab: BrowserTab) -> Text { tab.texts(css(".answer")).join("") }

fn answer_to_search(tab: BrowserTab) -> Text {
  tab.click("Find a safe change")
  wait(3s)
  answer_shown(tab)
}

fn is_idle(tab: BrowserTab) -> Bool {
  tab.is_visible("Find a safe change")
    and tab.count(css(".safe-change progress")) == 0
    and not tab.is_visible("Apply")
    and answer_shown(tab) == ""
}

test "two offers are applied in turn, and a third search finds nothing" {
  set_time_limit(2m)
  tab = open_tab("/")
  go_to(tab, 100)
  expect answer_to_search(tab) == first_offer
  tab.click("Apply")
  expect outcome(tab) == "Ends well, with no healthy unit abandoned" and time_shown(tab) == "T+0:00"
  expect script_lines(tab).has("0:00 “Off target” waits 15 s")
  expect is_idle(tab) and tab.is_focused("Find a safe change")
  wait(1s)
  expect trial_counts(tab) == counted(29, 10, 0)

  expect answer_to_search(tab) == "No signal waits 16 s. That betters 14 trials, and worsens none."
  tab.click("Apply")
  wait(1s)
  expect trial_counts(tab) == counted(43, 24, 0)
  expect answer_to_search(tab) == "No safe change betters any trial."
  expect not tab.is_visible("Apply")
}

test "an offer leaves alone the trials that the fix had already worsened" {
  set_time_limit(2m)
  tab = open_tab("/?flight=too_patient")
  expect answer_to_search(tab) == "No signal waits 16 s. That betters 24 trials, and worsens none."
  worse = tab.texts(css(".verdict li b"))
  tab.click("Apply")
  wait(1s)
  expect trial_counts(tab) == counted(41, 32, 6) and tab.texts(css(".verdict li b")) == worse
}

test "the search is for the strike time that's set" {
  set_time_limit(2m)
  tab = open_tab("/?flight=blank")
  tab.type("Strike time", "60")
  expect answer_to_search(tab) == "No signal waits 28 s. That betters 26 trials, and worsens none."
}

test "the search shows its progress while the console flies on, and can be stopped" {
  set_time_limit(2m)
  tab = open_tab("/")
  tab.click("Fly")
  tab.click("Find a safe change")
  expect tab.is_visible("Tried 0 of 155")
  wait(505ms)
  expect tab.is_visible("Tried 49 of 155") and time_shown(tab) == "T+0:02"
  tab.click("Stop")
  wait(3s)
  expect is_idle(tab) and tab.is_visible("Pause")
  expect answer_to_search(tab) == first_offer
}

test "only a change to the fix or the strike time stops a search or withdraws its answer" {
  set_time_limit(2m)
  tab = open_tab("/")
  tab.click("Find a safe change")
  wait(300ms)
  pick(tab, "Radio A", "Kill it")
  tab.click(css("#trial-9"))
  wait(3s)
  tab.type("Case", "Case 2: A textbook rescue")
  expect answer_shown(tab) == first_offer and tab.is_visible("Apply")

  tab.type("Too hot waiting time", "5")
  expect is_idle(tab)
  tab.click("Undo")
  expect tab.value("Too hot waiting time") == "4" and is_idle(tab)

  for slider in ["Strike time", "Too hot waiting time"] {
    tab.click("Find a safe change")
    wait(300ms)
    tab.type(slider, "11")
    expect is_idle(tab)
    tab.click("Undo")
    wait(3s)
    expect is_idle(tab)
  }
}

test "an offer can switch a monitor off, which keeps its wait and picks its row's first square" {
  set_time_limit(2m)
  tab = open_tab("/?flight=blank")
  tab.type("Low battery waiting time", "30")
  wait(1s)
  expect trial_counts(tab) == counted(22, 4, 3)
  expect answer_to_search(tab) == "Low battery is off. That betters 7 trials, and worsens none."
  tab.click("Apply")
  wait(1s)
  expect tab.texts(css(".fix")) == ["The fix: Low battery waits 30 s (usually 3 s) and is off."]
  expect trial_counts(tab) == counted(29, 7, 2)
  expect tab.is_checked(css(".map .alarm-low_battery .square:first-of-type input"))
}

test "shedding loads on a healthy probe costs two units, and leaves the fix and its offer alone" {
  set_time_limit(2m)
  tab = open_tab("/?flight=blank")
  tab.click("Find a safe change")
  wait(3s)
  run_now(tab, 20, :low_battery)
  expect tab.texts(css(".chain small"))
    == ["0:21 · by hand · Ran to its end", "0:47 · Ran to its end", "0:59 · Ran to its end"]
  expect tree_level(tab, 1) == ["#1 Shed loads"]
  expect tree_level(tab, 2) == ["#2 Swap heater", "#3 Swap radio"]
  expect abandoned(tab, ".wrongly")
    == ["0:49 Heater A #2 Swap heater", "1:02 Radio A #3 Swap radio"]

  wait(1s)
  expect tab.has_text(css("main"), "The fix: The usual settings.")
  expect trial_counts(tab) == counted(22, 0, 0) and tab.is_visible("Apply")
  expect tab.texts(css(".answer")) == [first_offer]
}
