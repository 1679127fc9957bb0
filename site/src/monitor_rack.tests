import test_tabs { css, open_blank_tab, open_tab, wait }
import ./monitor { longest_wait }
import ./page_helpers {
  abandoned, activities, go_to, open_copied_link, open_cruise_with_short, outcome, run_now,
  script_lines, step_forward, time_shown,
}

with test_tabs

const ends_well = "Ends well, with no healthy unit abandoned"

test "each monitor shows its limit, its priority and its wait" {
  tab = open_tab("/")
  expect tab.texts(css(".monitor small"))
    == ["below 30%", "above 35 °C", "below 5 °C", "above 4°", "below 40%"]
  expect tab.texts(css(".monitor .priority")) == ["P4", "P3", "P3", "P2", "P1"]
  expect tab.texts(css(".monitor .wait span"))
    == ["Waits 3 s", "Waits 4 s", "Waits 4 s", "Waits 4 s", "Waits 6 s"]
}

test "a monitor counts bad readings, and then its recovery is queued or runs" {
  tab = open_tab("/")
  step_forward(tab, 18)
  expect activities(tab) == ["Watching", "Watching", "Watching", "3 of 4 bad", "Watching"]
  expect tab.count(css(".alarm-off_target .pips i")) == 4 and tab.count(css(".pips .lit")) == 3
  step_forward(tab, 16)
  expect activities(tab) == ["Watching", "Watching", "3 of 4 bad", "Running", "Queued"]
}

test "a wait that's cut to the count or below says that the next bad reading trips" {
  tab = open_tab("/?flight=textbook")
  go_to(tab, 13)
  expect activities(tab)[4] == "3 of 6 bad"
  for shortened in ["1", "3"] {
    tab.type("No signal waiting time", shortened)
    expect activities(tab)[4] == "Next bad trips" and tab.is_visible("#1 Swap radio at 0:14")
  }

  tab.type("No signal waiting time", "4")
  expect activities(tab)[4] == "3 of 4 bad"
}

test "however its wait is changed, a monitor shows a count only while it's below the wait" {
  set_time_limit(2m)
  tab = open_tab("/?flight=textbook")
  tab.type("No signal waiting time", "{longest_wait}")

  // Radio A dies at 10, and every reading after that is bad.
  for count in [0, 1, 2, 5, longest_wait - 1] {
    go_to(tab, 10 + count)
    for new_wait in [1, count - 1, count, count + 1, longest_wait] {
      if new_wait < 1 { continue }
      tab.type("No signal waiting time", "{new_wait}")
      expect activities(tab)[4]
        == if count == 0 {
          "Watching"
        } else if count < new_wait {
          "{count} of {new_wait} bad"
        } else {
          "Next bad trips"
        }

      trips_at = 10 + max(count + 1, new_wait)
      expect tab.is_visible("#1 Swap radio at 0:{trips_at}")
    }
  }
}

test "a longer wait, set in flight, saves the probe without stopping the clock" {
  tab = open_tab("/")
  tab.click("Fly")
  wait(1100ms)
  tab.type("Off target waiting time", "7")
  expect outcome(tab) == ends_well
  wait(1s)
  expect time_shown(tab) == "T+0:10"
  tab.click("Back to launch")
  expect tab.value("Off target waiting time") == "4"
}

test "disabling a monitor is too late once it has tripped" {
  tab = open_tab("/")
  step_forward(tab, 18)
  tab.click("Off target monitor")
  expect activities(tab)[3] == "Disabled" and tab.has_text(css(".outcome"), "Ends well")
  tab.click("Off target monitor")
  expect activities(tab)[3] == "3 of 4 bad"
  step_forward(tab, 1)
  tab.click("Off target monitor")
  expect activities(tab)[3] == "Running" and not tab.has_text(css(".outcome"), "Ends well")
}

test "switching a monitor off and on in one second is no change, even to its queued trip" {
  tab = open_tab("/")
  go_to(tab, 34)
  for _ in 0..2 { tab.click("No signal monitor") }
  expect activities(tab)[4] == "Queued" and tab.is_disabled("Reset case")
}

test "nothing can be set once the flight is over" {
  tab = open_tab("/")
  tab.click("Skip to the end")
  expect tab.is_disabled("Too cold monitor") and tab.is_disabled("Too cold waiting time")
  expect activities(tab).all(it => it == "No power")
}

test "Run now works at launch, and not once the flight has ended" {
  tab = open_tab("/?flight=blank")
  run_now(tab, 0, :no_signal)
  expect tab.is_visible("#1 Swap radio at 0:01, by hand")
  expect abandoned(tab, ".wrongly") == ["0:04 Radio A #1 Swap radio"]
  for second in [239, 240] {
    go_to(tab, second)
    for alarm in Alarm.all {
      expect tab.is_disabled("Run now: {alarm.label}") == (second == 240)
    }
  }
}

test "a monitor that's off has its recovery run by hand, and stays off" {
  tab = open_tab("/?flight=textbook")
  tab.click("No signal monitor")
  expect outcome(tab) == "Survives, but has bad readings in its last minute"
  run_now(tab, 60, :no_signal)
  expect tab.is_visible("#1 Swap radio at 1:01, by hand") and outcome(tab) == ends_well
  expect abandoned(tab, ".rightly") == ["1:04 Radio A #1 Swap radio"]
  go_to(tab, 100)
  expect not tab.is_checked("No signal monitor") and activities(tab)[4] == "Disabled"
}

test "a recovery by hand clears its monitor's count, so that it never trips" {
  tab = open_tab("/?flight=too_patient")
  go_to(tab, 30)
  before = tab.texts(css(".readout, .doing"))
  expect activities(tab)[2] == "9 of 20 bad"
  tab.click("Run now: Too cold")
  expect tab.texts(css(".readout, .doing")) == before
  go_to(tab, 31)
  expect activities(tab)[2] == "Running" and tab.count(css(".alarm-too_cold .lit")) == 0
  expect tab.count(css(".queued")) == 1 and tab.count(css(".queued.by-hand")) == 1
  expect abandoned(tab, ".rightly") == ["0:33 Heater A #1 Swap heater"]
    and outcome(tab) == ends_well
}

test "Run now shows “Queued” only if it has to wait, and stays lit until its recovery starts" {
  tab = open_tab("/?flight=blank")
  run_now(tab, 10, :too_cold)
  expect activities(tab)[2] == "Watching" and tab.count(css(".alarm-too_cold .asked")) == 1
  run_now(tab, 12, :no_signal)
  tab.click("No signal monitor")
  for second in [12, 22] {
    go_to(tab, second)
    expect activities(tab) == ["Watching", "Watching", "Running", "Watching", "Queued"]
    expect tab.count(css(".asked")) == 1 and tab.count(css(".alarm-no_signal .asked")) == 1
  }

  go_to(tab, 23)
  expect activities(tab)[4] == "Running" and tab.count(css(".asked")) == 0
}

test "a double press adds one line, which the map and the link keep until it's removed" {
  set_time_limit(2m)
  tab = open_cruise_with_short("Radio A")
  expect outcome(tab) == "Shuts down at 2:25"
  go_to(tab, 20)
  tab.double_click("Run now: No signal")
  expect script_lines(tab) == ["0:10 Radio A gets a short", "0:20 Swap radio is run by hand"]
  expect tab.count(css(".bar")) == 1 and outcome(tab) == ends_well
  expect [20, 21, 34, 35].map(second => {
    go_to(tab, second)
    activities(tab)[4]
  }) == ["Watching", "Running", "Running", "Watching"]

  wait(1s)
  expect tab.count(css(".map .square.sound")) == 155

  other = open_copied_link(tab)
  expect script_lines(other) == script_lines(tab) and outcome(other) == ends_well
  expect other.is_visible("#1 Swap radio at 0:21, by hand")

  tab.click("Remove 0:20 Swap radio is run by hand")
  expect outcome(tab) == "Shuts down at 2:25"
}

test "a double press in flight adds one line, though the clock moves on between its halves" {
  tab = open_tab("/?flight=blank")
  tab.click("Fly")
  wait(1100ms)
  tab.click("Run now: No signal")
  wait(400ms)
  tab.click("Run now: No signal")
  tab.click("Run now: Too cold")
  expect script_lines(tab) == ["0:05 Swap radio is run by hand", "0:07 Swap heater is run by hand"]
  wait(1s)
  tab.click("Run now: No signal")
  expect script_lines(tab)[2..] == ["0:12 Swap radio is run by hand"] and tab.is_visible("Pause")
}

test "Run now follows its slider in the tab order, and Enter or Space presses it" {
  tab = open_tab("/?flight=blank")
  tab.focus("Too hot waiting time")
  tab.press("tab")
  tab.press(each("enter", "space"))
  expect script_lines(tab) == ["0:00 Cool down is run by hand"]
  expect tab.is_focused("Run now: Too hot")
}

test "each row holds its button, and is level with its lane" {
  tab = open_tab("/")
  tab.resize(each(1440, 800), 900)
  lanes = tab.bounding_boxes(css(".lane"))
  buttons = tab.bounding_boxes(css(".run-now"))
  for i, row in tab.bounding_boxes(css(".monitor")) {
    expect (row.y - lanes[i].y).abs() < 1.0 and (row.height - lanes[i].height).abs() < 1.0
    expect row.y < buttons[i].y and buttons[i].y + buttons[i].height < row.y + row.height
    expect buttons[i].x + buttons[i].width < lanes[i].x
  }
}

test "Run now can be tapped on a phone, and covers no other control" {
  tab = open_blank_tab()
  tab.add_touch_screen()
  tab.resize(each(390, 320), 800)
  tab.visit("/?flight=blank")
  tab.tap("Run now: Low battery")
  expect script_lines(tab) == ["0:00 Shed loads is run by hand"]
  others = tab.bounding_boxes(css(".monitor input"))
  for button in tab.bounding_boxes(css(".run-now")) {
    expect button.width >= 40.0 and button.height >= 40.0
    expect not others.any(other => other.overlaps(button))
  }

  expect not tab.overflows_horizontally(css(".rack"))
}
