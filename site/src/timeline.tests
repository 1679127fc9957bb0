import test_tabs { BrowserTab, css, open_tab, wait }
import ./cases { Case }
import ./findings
import ./flight { fly }
import ./flight_helpers { busy_script }
import ./page_helpers { activities, go_to, outcome, reading_at, run_now, time_shown }
import ./script { Command, Second }

with test_tabs

fn attribute(tab: BrowserTab, selector: Str, name: Str) -> Text {
  tab.attribute(css(selector), name) else panic("{selector} has no {name}")
}

test "the readouts are those of the second under the playhead, and the bad ones stand out" {
  tab = open_tab("/")
  tab.type("Flight time", "19")

  // Nineteen seconds of charging at 0.3, less a little lost sunlight, and nine of drift at 0.7.
  expect tab.texts(css(".readout")) == [
    "Battery 65.3%",
    "Temperature 20.0 °C",
    "Temperature 20.0 °C",
    "Pointing error 6.8°",
    "Signal 66.0%",
  ]
  expect tab.texts(css(".out-of-limits")) == ["Pointing error 6.8°"]
}

test "an interrupted sweep costs no more power or pointing, and the long night is survived" {
  tab = open_tab("/?flight=long_night")
  expect [130, 131, 135].map(at => reading_at(tab, at, :battery)) == ["29.4%", "29.0%", "29.0%"]
  expect [130, 131, 135].map(at => reading_at(tab, at, :pointing)) == ["33.7°", "30.7°", "18.7°"]
  expect tab.count(css(".bar")) == 17
  expect outcome(tab) == "Survives, but has bad readings in its last minute"
}

test "each lane traces its own reading" {
  tab = open_tab("/")
  tab.type("Case", "Case 2: A textbook rescue")
  expect attribute(tab, ".lane.alarm-no_signal .trace", "d").contains("L10 9.4L11 64.0")
  expect attribute(tab, ".lane.alarm-no_signal .bad", "d").bytes.count(it => it == 'M') == 12
  expect attribute(tab, ".lane.alarm-low_battery .bad", "d") == ""
}

test "lines join each recovery to what it set off, and to what interrupted it" {
  tab = open_tab("/")
  expect tab.count(css(".bar")) == 14 and tab.count(css(".bar.interrupted")) == 6

  // Of the thirteen that were set off, five repeat an earlier line's cause and alarm.
  expect tab.count(css(".link")) == 8

  // The first run starts at 19 in the fourth lane, and the second trips at 35 in the third.
  expect attribute(tab, ".links path:first-child", "d") == "M20 382C20 282 20 282 35 282"
  expect attribute(tab, ".links .link + .cut", "d") == "M35 382V282"

  // A repeat gets its line while the playhead is on it.
  tab.type("Flight time", "109")
  expect tab.count(css(".link")) == 9
}

test "a bar spans its run, and a click goes to its start" {
  tab = open_tab("/")
  tab.resize(1440, 900)
  whole = tab.bounding_box(css(".plot"))
  bar = tab.bounding_box("#4 Shed loads at 0:56")
  expect plot.second_at(bar.x - whole.x, whole.width) == 56
  expect plot.second_at(bar.width, whole.width) == 26
  tab.click("#4 Shed loads at 0:56")
  expect time_shown(tab) == "T+0:56"
}

test "dragging along the timeline moves the playhead, until the pointer is let go" {
  tab = open_tab("/")
  tab.resize(1440, 900)
  tab.click("Fly")
  width = tab.bounding_box(css(".scrubber")).width
  tab.point_at(css(".scrubber"), width / 4.0, 10.0)
  tab.pointer_down()
  wait(1s)
  expect time_shown(tab) == "T+1:00"
  tab.point_at(css(".scrubber"), width - 1.0, 10.0)
  expect time_shown(tab) == "T+3:45"
  tab.pointer_up()
  tab.point_at(css(".scrubber"), width / 2.0, 10.0)
  expect time_shown(tab) == "T+3:45"
}

// The seconds at which an element's left and right edges lie, and the lane of its middle.
fn place_of(tab: BrowserTab, selector: Str) -> (Int, Int, Int) {
  whole = tab.bounding_box(css(".plot"))
  box = tab.bounding_box(css(selector))
  lane = (box.y + box.height / 2.0 - whole.y) / whole.height * 5.0
  (
    plot.second_at(box.x - whole.x, whole.width),
    plot.second_at(box.x + box.width - whole.x, whole.width),
    lane.floor().to_int_clamped(-1, 5),
  )
}

test "bars, queues, cycles and marks each lie at their own seconds, in their own lane" {
  tab = open_tab("/")
  tab.resize(1760, 900)
  expect place_of(tab, ".alarm-too_hot .bar") == (82, 100, 1)
  expect place_of(tab, ".queued.alarm-too_hot") == (59, 82, 1)

  // This trip is never answered.
  expect place_of(tab, ".queued:has(+ .queued.alarm-off_target).alarm-no_signal") == (62, 225, 4)

  // A frame stands a few pixels clear of its bars, and a mark is centered on its second.
  expect place_of(tab, ".cycle-band + .cycle-band") == (98, 226, 2)
  expect place_of(tab, ".mark + .mark") == (8, 12, -1)
}

test "a trip keeps its dot if its monitor is switched off in that very second, or the next" {
  set_time_limit(2m)
  (case, tripped_at) = each((Case.shutdown, 34), (Case.long_night, 49))
  switched_at = tripped_at + each(0, 1)
  tab = open_tab("/?flight={case.name}")
  tab.resize(1760, 900)
  go_to(tab, switched_at)
  tab.click("No signal monitor")
  expect activities(tab)[4] == "Disabled"
  expect tab.count(css(".queued.alarm-no_signal")) == 1
  expect place_of(tab, ".queued.alarm-no_signal") == (tripped_at, switched_at, 4)
  expect tab.count(css(".alarm-no_signal .bar")) == 0
}

test "a trip that's dropped has no line, and one that never gets its turn has a line to the end" {
  tab = open_tab("/")
  tab.resize(1760, 900)
  for second in [34, 40] {
    go_to(tab, second)
    tab.click("No signal monitor")
  }

  expect outcome(tab) == "Shuts down at 3:43" and tab.count(css(".alarm-no_signal .bar")) == 0
  expect tab.count(css(".queued.alarm-no_signal")) == 2
  expect [1, 2].map(nth => place_of(tab, ":nth-child({nth} of .queued.alarm-no_signal)"))
    == [(34, 34, 4), (62, 223, 4)]
}

test "the long night's nine frames carry the numbers of their four cycles, even on a phone" {
  tab = open_tab("/?flight=long_night")
  tab.resize(each(1440, 390), 900)
  tags = tab.texts(css(".cycle-band span"))
  expect tags.map(tag => tag[tag.size - 1..]).join("") == "112233344"

  // The lanes are those of the recoveries that the list names for each cycle.
  lanes = List.filled_by(9, i => place_of(tab, ":nth-child({i + 1} of .cycle-band)").2)
  expect lanes == [0, 2, 2, 3, 0, 2, 3, 0, 2]

  boxes = tab.bounding_boxes(css(".cycle-band span"))
  for i, box in boxes { expect not boxes[..i].any(earlier => earlier.overlaps(box)) }
}

test "a frame holds its own cycle's runs, and frames that share a run are in different tiers" (
  case: Case,
  commands: List<(Second, Command)>,
) {
  flown = fly(busy_script(case, commands))
  cycles = findings.cycles(flown)
  bands = plot.bands(cycles, flown.runs)
  for position, run in flown.runs {
    around = bands.filter(it => it.alarm == run.request.alarm and it.start <= run.start < it.end)
    expect Set.of(around.map(it => it.tier)).size == around.size
    for i, cycle in cycles {
      if cycle.members.has(position) { expect around.count(it => it.cycle == i) == 1 }
    }
  }
}

test "a recovery by hand has its own words and signs, and never a trip's dot" {
  tab = open_tab("/?flight=blank")
  tab.resize(1440, 900)
  run_now(tab, 20, :low_battery)
  expect tab.texts(css(".bar.by-hand span")) == ["1", "by hand"]
  whole = tab.bounding_box(css(".bar.by-hand"))
  words = tab.bounding_box(css(".bar span", text: "by hand"))
  expect words.x + words.width <= whole.x + whole.width and words.y < whole.y + 4.0
  expect place_of(tab, ".queued.by-hand") == (20, 21, 0) and tab.count(css(".queued")) == 3
  expect tab.is_visible("Run by hand") and tab.is_visible("Asked for by hand")

  // This one never gets its turn.
  run_now(tab, 220, :low_battery)
  run_now(tab, 222, :too_hot)
  expect place_of(tab, ".queued.by-hand.alarm-too_hot") == (222, 240, 1)
  expect tab.count(css(".bar.by-hand")) == 2
}
