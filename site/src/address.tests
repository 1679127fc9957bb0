import test_tabs { css, open_tab, wait }
import ./cases { Case }
import ./flight_helpers { busy_script }
import ./page_helpers { go_to, open_copied_link, outcome, pick, script_lines }
import ./script { Command, Second }

with test_tabs

test "a reload brings back the flight as it was changed" {
  tab = open_tab("/?flight=textbook")
  go_to(tab, 60)
  pick(tab, "Radio B", "Kill it")
  wait(1s)
  tab.reload()
  expect script_lines(tab) == ["0:10 Radio A dies", "1:00 Radio B dies"]
  expect tab.value("Case") == "textbook" and tab.is_disabled("Undo")
}

test "a reload right after a change keeps it" {
  tab = open_tab("/?flight=blank")
  for second in [10, 20] {
    go_to(tab, second)
    tab.click("Solar noise")
  }

  tab.reload()
  expect script_lines(tab) == ["0:10 Solar noise for 15 s", "0:20 Solar noise for 15 s"]
}

test "the address waits while a slider is dragged, until it rests or is let go" {
  tab = open_tab("/?flight=blank")
  width = tab.bounding_box("Strike time").width
  tab.point_at("Strike time", width * 0.9, 8.0)
  tab.pointer_down()
  wait(400ms)
  tab.point_at("Strike time", width * 0.5, 8.0)
  wait(400ms)
  expect tab.address() == "/?flight=blank"
  wait(200ms)
  expect open_tab(tab.address(), browser: "colleague").value("Strike time") == "60"
  tab.point_at("Strike time", width, 8.0)
  tab.pointer_up()
  tab.reload()
  expect tab.value("Strike time") == "120"
}

test "a link that's copied right after a change has that change" {
  tab = open_tab("/")
  tab.click("Off target monitor")
  expect outcome(open_copied_link(tab)) == "Ends well, with no healthy unit abandoned"
  expect tab.copied() is some(link) and link.starts_with("http")
}

test "a link that's pasted over another of the same case is opened, and Back returns" {
  tab = open_tab("/?flight=blank")
  tab.click("Eclipse")
  pasted = tab.address()
  tab.click("Undo")
  go_to(tab, 20)
  tab.click("Solar noise")
  tab.visit(pasted)
  expect script_lines(tab) == ["0:00 Eclipse for 60 s"] and tab.is_disabled("Undo")
  tab.back()
  expect script_lines(tab) == ["0:20 Solar noise for 15 s"]
  tab.click("Reset case")
  expect tab.address() == "/?flight=blank"
}

test "a link that's cut short isn't taken for the unchanged case" {
  tab = open_tab("/?flight=textbook#eyJjYXNl")
  expect tab.is_visible("That link is damaged, so this is the first case instead.")
  expect outcome(tab) == "Shuts down at 3:45"
}

test "a damaged link says so, and opens the first case" {
  tab = open_tab("/?flight=eyJjYXNl")
  expect tab.is_visible("That link is damaged, so this is the first case instead.")
  expect outcome(tab) == "Shuts down at 3:45"
}

// The part of an address that the browser sends to the host.
fn request_in(address: Str) -> Text { address.cut('#').0 }

test "a long script can be reloaded, though many hosts refuse a request of over 8 KB" {
  // A slider that's dragged in flight leaves a command in every second.
  var long = Review(:blank)
  for second in 0..150 {
    long.script.add(second, :set_wait(:too_hot, 10 + second % 2))
  }

  tab = open_tab("/?flight={long.to_link()}")
  tab.click("Solar noise")
  expect request_in(tab.address()).size < 8000
  tab.reload()
  expect tab.count(css(".mark")) == 150 and outcome(tab) == "Recovers, but abandons 1 healthy unit"
}

test "nothing that reviewers do makes the request to the host any longer" (
  case: Case,
  commands: List<(Second, Command)>,
) {
  changed = Review { case, script: busy_script(case, commands) }
  expect request_in(address_of(changed)).size <= request_in(address_of(Review(case))).size
}
