// Steps and questions that the page tests share.
import test_tabs { BrowserTab, css, open_tab }
import ./alarms { Alarm }
import ./gauges { Gauge }

pub fn time_shown(tab: BrowserTab) -> Text { tab.texts(css(".clock"))[0] }

pub fn outcome(tab: BrowserTab) -> Text { tab.texts(css(".outcome strong"))[0] }

pub fn step_forward(tab: BrowserTab, seconds: Int) {
  for _ in 0..seconds { tab.click("Forward a second") }
}

pub fn go_to(tab: BrowserTab, second: Int) { tab.type("Flight time", "{second}") }

// What the timeline reads out for a gauge, with the playhead at this second.
pub fn reading_at(tab: BrowserTab, second: Int, gauge: Gauge) -> Text {
  go_to(tab, second)
  tab.texts(css(".readout")).filter_map(it => it.strip_prefix("{gauge.label} "))[0]
}

// What each monitor is doing, down the rack.
pub fn activities(tab: BrowserTab) -> List<Text> { tab.texts(css(".monitor .doing")) }

// The recoveries at one level of the tree of causes, where the top is 1.
pub fn tree_level(tab: BrowserTab, level: Int) -> List<Text> {
  tab.texts(css(`.chain [aria-level="` + "{level}" + `"] b`))
}

// Each row of the ".wrongly" or the ".rightly" abandoned, as its time, its unit and its recovery.
pub fn abandoned(tab: BrowserTab, list: Str) -> List<Text> {
  tab.texts(css("{list} time, {list} b")).chunks(3).map(row => row.join(" "))
}

// Presses Copy link, and opens that link in a colleague's browser.
pub fn open_copied_link(tab: BrowserTab) -> BrowserTab {
  tab.click("Copy link")
  (_, query) = (tab.copied() else panic("nothing was copied")).cut('?')
  open_tab("/?{query else ""}", browser: "colleague")
}

pub fn pick(tab: BrowserTab, unit: Str, choice: Str) {
  tab.click(unit)
  tab.click(choice)
}

pub fn run_now(tab: BrowserTab, second: Int, alarm: Alarm) {
  go_to(tab, second)
  tab.click("Run now: {alarm.label}")
}

pub fn open_quiet_cruise(tab: BrowserTab) { tab.type("Case", "Case 6: A quiet cruise") }

// A quiet cruise, with this unit shorted at 0:10.
pub fn open_cruise_with_short(unit: Str) -> BrowserTab {
  tab = open_tab("/?flight=blank")
  go_to(tab, 10)
  pick(tab, unit, "Short it, to drain power")
  tab
}

pub fn trial_counts(tab: BrowserTab) -> Text { tab.texts(css(".counts"))[0] }

pub fn counted(well: Int, better: Int, worse: Int) -> Text {
  "{well} of 77 end well. {better} better and {worse} worse than with the usual settings."
}

pub fn script_lines(tab: BrowserTab) -> List<Text> {
  tab.texts(css(".script td"))
    .filter(cell => not cell.is_empty())
    .chunks(2)
    .map(row => row.join(" "))
}

// The script of the first case.
pub const shutdown_lines: List<Text> = [
  "0:00 Heater B gets a short",
  "0:10 Sensor A glitches for 10 s",
]
