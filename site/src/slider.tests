import test_tabs { css, open_blank_tab, open_tab, wait }
import ./page_helpers { go_to, script_lines, shutdown_lines }

with test_tabs

test "one drag of a slider is one step to undo, though the probe flies on meanwhile" {
  tab = open_tab("/")
  tab.resize(1440, 900)
  tab.click("Fly")
  tab.point_at("Too hot waiting time", 60.0, 8.0)
  tab.pointer_down()
  for x in [80.0, 100.0] {
    wait(400ms)
    tab.point_at("Too hot waiting time", x, 8.0)
  }

  tab.pointer_up()
  expect script_lines(tab).size == 5
  tab.click("Undo")
  expect script_lines(tab) == shutdown_lines and tab.is_disabled("Undo")
}

test "drags of two sliders are two steps to undo, and a reload forgets both" {
  tab = open_tab("/?flight=blank")
  tab.resize(1440, 900)
  for slider in ["Strike time", "Too hot waiting time"] {
    width = tab.bounding_box(slider).width
    tab.point_at(slider, width * 0.5, 8.0)
    tab.pointer_down()
    tab.point_at(slider, width - 1.0, 8.0)
    tab.pointer_up()
  }

  expect script_lines(tab) == ["0:00 “Too hot” waits 30 s"]
  tab.click("Undo")
  expect tab.value("Too hot waiting time") == "4" and script_lines(tab).is_empty()
  expect tab.value("Strike time") == "120"
  tab.reload()
  expect tab.value("Too hot waiting time") == "4" and script_lines(tab).is_empty()
  expect tab.value("Strike time") == "120" and tab.is_disabled("Undo") and tab.is_disabled("Redo")
}

test "a key that's pressed in the middle of a drag starts a new step to undo" {
  tab = open_tab("/?flight=blank")
  tab.resize(1440, 900)
  width = tab.bounding_box("Strike time").width
  tab.point_at("Strike time", width * 0.5, 8.0)
  tab.pointer_down()
  tab.press("k")
  tab.point_at("Strike time", width - 1.0, 8.0)
  tab.pointer_up()
  expect tab.value("Strike time") == "120"
  tab.click("Undo")
  expect tab.value("Strike time") == "60"
}

test "another finger that comes and goes elsewhere doesn't end a drag" {
  tab = open_blank_tab()
  tab.add_touch_screen()
  tab.resize(1440, 900)
  tab.visit("/?flight=blank")
  width = tab.bounding_box("Too hot waiting time").width
  tab.point_at("Too hot waiting time", width * 0.5, 8.0)
  tab.pointer_down()
  tab.finger_down(css(".briefing p"), 10.0, 10.0)
  tab.finger_move(css(".briefing p"), 60.0, 10.0)
  tab.finger_up()
  tab.point_at("Too hot waiting time", width - 1.0, 8.0)
  tab.pointer_up()
  expect tab.value("Too hot waiting time") == "30"
  tab.click("Undo")
  expect tab.value("Too hot waiting time") == "4" and tab.is_disabled("Undo")
}

test "Undo passes over a drag that ended where it began" {
  tab = open_tab("/")
  tab.resize(1440, 900)
  tab.click("Eclipse")
  tab.type("Too hot waiting time", "1")
  tab.point_at("Too hot waiting time", 80.0, 8.0)
  tab.pointer_down()
  expect tab.value("Too hot waiting time") != "1"
  tab.point_at("Too hot waiting time", 1.0, 8.0)
  tab.pointer_up()
  tab.click("Undo")
  expect tab.value("Too hot waiting time") == "4" and script_lines(tab).size == 3
}

test "a drag in flight that ends where it began is a step of its own" {
  tab = open_tab("/?flight=blank")
  tab.resize(1440, 900)
  tab.type("Too hot waiting time", "1")
  tab.click("Fly")
  tab.point_at("Too hot waiting time", 80.0, 8.0)
  tab.pointer_down()
  wait(1s)
  tab.point_at("Too hot waiting time", 1.0, 8.0)
  tab.pointer_up()
  dragged = script_lines(tab)
  wait(1s)
  tab.click("Too hot waiting time")
  expect dragged.size == 2 and script_lines(tab).size == 3
  tab.click("Undo")
  expect script_lines(tab) == dragged
}

type DragEnd = let_go_elsewhere | let_go_at_start | held_until_the_end

test "however a drag ends, the address has it at once, and Undo takes back just the next change" {
  set_time_limit(2m)
  ending = each(DragEnd.let_go_elsewhere, DragEnd.let_go_at_start, DragEnd.held_until_the_end)
  is_by_key = each(false, true)
  tab = open_tab("/?flight=blank")
  tab.resize(1440, 900)
  tab.type("Too hot waiting time", "1")
  go_to(tab, 230)
  tab.click("Fly")
  tab.point_at("Too hot waiting time", 80.0, 8.0)
  tab.pointer_down()
  wait(1s)
  match ending {
    :let_go_elsewhere => tab.point_at("Too hot waiting time", 100.0, 8.0)
    :let_go_at_start => tab.point_at("Too hot waiting time", 1.0, 8.0)
    :held_until_the_end => wait(2s)
  }

  tab.pointer_up()
  dragged = script_lines(tab)
  expect script_lines(open_tab(tab.address(), browser: "colleague")) == dragged
  go_to(tab, 20)
  if is_by_key {
    tab.press_in("Too hot waiting time", "right")
  } else {
    tab.click("Too hot waiting time")
  }

  expect script_lines(tab) != dragged
  tab.click("Undo")
  expect script_lines(tab) == dragged
}

test "a drag that changes nothing leaves nothing to undo, and keeps what there is to redo" {
  tab = open_tab("/?flight=blank")
  tab.resize(1440, 900)
  tab.type("Too hot waiting time", "1")
  tab.reload()
  tab.click("Eclipse")
  tab.click("Undo")
  tab.point_at("Too hot waiting time", 80.0, 8.0)
  tab.pointer_down()
  expect not tab.is_disabled("Undo") and tab.is_disabled("Redo")
  tab.point_at("Too hot waiting time", 1.0, 8.0)
  tab.pointer_up()
  expect tab.is_disabled("Undo")
  tab.click("Redo")
  expect script_lines(tab) == ["0:00 “Too hot” waits 1 s", "0:00 Eclipse for 60 s"]
}
