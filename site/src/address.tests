import test_tabs { open_tab, wait }
import ./helpers { go_to, outcome, pick, script_lines }

with test_tabs

test "a reload brings back the flight as it was changed" {
  tab = open_tab("/?flight=textbook")
  go_to(tab, 60)
  pick(tab, "Radio B", "Kill it")
  wait(1s)
  tab.reload()
  expect script_lines(tab) == ["0:10 Radio A dies", "1:00 Radio B dies"]
  expect tab.value("Case") == "textbook" and tab.is_disabled("Undo")
}

test "a reload right after a change keeps it" {
  tab = open_tab("/?flight=blank")
  for second in [10, 20] {
    go_to(tab, second)
    tab.click("Solar noise")
  }

  tab.reload()
  expect script_lines(tab) == ["0:10 Solar noise for 15 s", "0:20 Solar noise for 15 s"]
}

test "a link that's copied right after a change has that change" {
  tab = open_tab("/")
  tab.click("Off target monitor")
  tab.click("Copy link")
  link = tab.copied() else panic("nothing was copied")
  (_, query) = link.cut('?')
  other = open_tab("/?{query else ""}", browser: "colleague")
  expect link.starts_with("http") and outcome(other) == "Ends well, with no healthy unit abandoned"
}

test "a damaged link says so, and opens the first case" {
  tab = open_tab("/?flight=eyJjYXNl")
  expect tab.is_visible("That link is damaged, so this is the first case instead.")
  expect outcome(tab) == "Shuts down at 3:45"
}
