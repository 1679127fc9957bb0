import test_tabs { BrowserTab, css, open_tab, wait }
import ./monitor { longest_wait }
import ./helpers { go_to, time_shown, outcome, step_forward }

with test_tabs

fn activities(tab: BrowserTab) -> List<Text> { tab.texts(css(".monitor .doing")) }

test "each monitor shows its limit, its priority and its wait" {
  tab = open_tab("/")
  expect tab.texts(css(".monitor small"))
    == ["below 30%", "above 35 °C", "below 5 °C", "above 4°", "below 40%"]
  expect tab.texts(css(".monitor .priority")) == ["P4", "P3", "P3", "P2", "P1"]
  expect tab.texts(css(".monitor .wait span"))
    == ["Waits 3 s", "Waits 4 s", "Waits 4 s", "Waits 4 s", "Waits 6 s"]
}

test "a monitor counts bad readings, and then its recovery is queued or runs" {
  tab = open_tab("/")
  step_forward(tab, 18)
  expect activities(tab) == ["Watching", "Watching", "Watching", "3 of 4 bad", "Watching"]
  expect tab.count(css(".alarm-off_target .pips i")) == 4 and tab.count(css(".pips .lit")) == 3
  step_forward(tab, 16)
  expect activities(tab) == ["Watching", "Watching", "3 of 4 bad", "Running", "Queued"]
}

test "a wait that's cut to the count or below says that the next bad reading trips" {
  tab = open_tab("/?flight=textbook")
  go_to(tab, 13)
  expect activities(tab)[4] == "3 of 6 bad"
  for shortened in ["1", "3"] {
    tab.type("No signal waiting time", shortened)
    expect activities(tab)[4] == "Next bad trips" and tab.is_visible("#1 Swap radio at 0:14")
  }

  tab.type("No signal waiting time", "4")
  expect activities(tab)[4] == "3 of 4 bad"
}

test "however its wait is changed, a monitor shows a count only while it's below the wait" {
  set_time_limit(2m)
  tab = open_tab("/?flight=textbook")
  tab.type("No signal waiting time", "{longest_wait}")

  // Radio A dies at 10, and every reading after that is bad.
  for count in [0, 1, 2, 5, longest_wait - 1] {
    go_to(tab, 10 + count)
    for new_wait in [1, count - 1, count, count + 1, longest_wait] {
      if new_wait < 1 { continue }
      tab.type("No signal waiting time", "{new_wait}")
      expect activities(tab)[4]
        == if count == 0 {
          "Watching"
        } else if count < new_wait {
          "{count} of {new_wait} bad"
        } else {
          "Next bad trips"
        }

      trips_at = 10 + max(count + 1, new_wait)
      expect tab.is_visible("#1 Swap radio at 0:{trips_at}")
    }
  }
}

test "a longer wait, set in flight, saves the probe without stopping the clock" {
  tab = open_tab("/")
  tab.click("Fly")
  wait(1100ms)
  tab.type("Off target waiting time", "7")
  expect outcome(tab) == "Ends well, with no healthy unit abandoned"
  wait(1s)
  expect time_shown(tab) == "T+0:10"
  tab.click("Back to launch")
  expect tab.value("Off target waiting time") == "4"
}

test "disabling a monitor is too late once it has tripped" {
  tab = open_tab("/")
  step_forward(tab, 18)
  tab.click("Off target monitor")
  expect activities(tab)[3] == "Disabled" and tab.has_text(css(".outcome"), "Ends well")
  tab.click("Off target monitor")
  expect activities(tab)[3] == "3 of 4 bad"
  step_forward(tab, 1)
  tab.click("Off target monitor")
  expect activities(tab)[3] == "Running" and not tab.has_text(css(".outcome"), "Ends well")
}

test "nothing can be set once the flight is over" {
  tab = open_tab("/")
  tab.click("Skip to the end")
  expect tab.is_disabled("Too cold monitor") and tab.is_disabled("Too cold waiting time")
  expect activities(tab).all(it => it == "No power")
}
