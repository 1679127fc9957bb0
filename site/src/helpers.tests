import test_tabs { BrowserTab, css }

pub fn time_shown(tab: BrowserTab) -> Text { tab.texts(css(".clock"))[0] }

pub fn outcome(tab: BrowserTab) -> Text { tab.texts(css(".outcome strong"))[0] }

pub fn step_forward(tab: BrowserTab, seconds: Int) {
  for _ in 0..seconds { tab.click("Forward a second") }
}

pub fn go_to(tab: BrowserTab, second: Int) { tab.type("Flight time", "{second}") }

pub fn pick(tab: BrowserTab, unit: Str, choice: Str) {
  tab.click(unit)
  tab.click(choice)
}

pub fn open_quiet_cruise(tab: BrowserTab) { tab.type("Case", "Case 6: A quiet cruise") }

pub fn script_lines(tab: BrowserTab) -> List<Text> {
  tab.texts(css(".script td"))
    .filter(cell => not cell.is_empty())
    .chunks(2)
    .map(row => row.join(" "))
}
