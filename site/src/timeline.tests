import test_tabs { BrowserTab, css, open_tab, wait }
import ./helpers { time_shown }

with test_tabs

fn attribute(tab: BrowserTab, selector: Str, name: Str) -> Text {
  tab.attribute(css(selector), name) else panic("{selector} has no {name}")
}

test "the readouts are those of the second under the playhead, and the bad ones stand out" {
  tab = open_tab("/")
  tab.type("Flight time", "19")

  // Nineteen seconds of charging at 0.3, less a little lost sunlight, and nine of drift at 0.7.
  expect tab.texts(css(".readout")) == [
    "Battery 65.3%",
    "Temperature 20.0 °C",
    "Temperature 20.0 °C",
    "Pointing error 6.8°",
    "Signal 66.0%",
  ]
  expect tab.texts(css(".out-of-limits")) == ["Pointing error 6.8°"]
}

test "each lane traces its own reading" {
  tab = open_tab("/")
  tab.type("Case", "Case 2: A textbook rescue")
  expect attribute(tab, ".lane.alarm-no_signal .trace", "d").contains("L10 9.4L11 64.0")
  expect attribute(tab, ".lane.alarm-no_signal .bad", "d").bytes.count(it => it == 'M') == 12
  expect attribute(tab, ".lane.alarm-low_battery .bad", "d") == ""
}

test "lines join each recovery to what it set off, and to what interrupted it" {
  tab = open_tab("/")
  expect tab.count(css(".bar")) == 14 and tab.count(css(".bar.interrupted")) == 6
  expect tab.count(css(".link")) == 13

  // The first run starts at 19 in the fourth lane, and the second trips at 35 in the third.
  expect attribute(tab, ".links path:first-child", "d") == "M20 382C20 282 20 282 35 282"
  expect attribute(tab, ".links .link + .cut", "d") == "M35 382V282"
}

test "a bar spans its run, and a click goes to its start" {
  tab = open_tab("/")
  tab.resize(1440, 900)
  whole = tab.bounding_box(css(".plot"))
  bar = tab.bounding_box("#4 Shed loads at 0:56")
  expect plot.second_at(bar.x - whole.x, whole.width) == 56
  expect plot.second_at(bar.width, whole.width) == 26
  tab.click("#4 Shed loads at 0:56")
  expect time_shown(tab) == "T+0:56"
}

test "dragging along the timeline moves the playhead, until the pointer is let go" {
  tab = open_tab("/")
  tab.resize(1440, 900)
  tab.click("Fly")
  width = tab.bounding_box(css(".scrubber")).width
  tab.point_at(css(".scrubber"), width / 4.0, 10.0)
  tab.pointer_down()
  wait(1s)
  expect time_shown(tab) == "T+1:00"
  tab.point_at(css(".scrubber"), width - 1.0, 10.0)
  expect time_shown(tab) == "T+3:45"
  tab.pointer_up()
  tab.point_at(css(".scrubber"), width / 2.0, 10.0)
  expect time_shown(tab) == "T+3:45"
}
