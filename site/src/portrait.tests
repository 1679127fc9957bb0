import test_tabs { BrowserTab, css, open_tab }
import ./page_helpers { go_to }

with test_tabs

fn caption_at(tab: BrowserTab, second: Int) -> Text {
  go_to(tab, second)
  tab.texts(css("figcaption"))[0]
}

test "the caption follows the probe's troubles" {
  tab = open_tab("/")
  expect [0, 18, 25, 60, 180, 225].map(second => caption_at(tab, second)) == [
    "In touch with Earth",
    "Drifting off target",
    "Sweeping the sky for stars",
    "Out of touch with Earth",
    "Too cold for either sensor to see",
    "The battery is flat. Halcyon is silent.",
  ]
}

test "the probe turns by its pointing error, and shows only the beams of units that work" {
  tab = open_tab("/")
  expect tab.count(css(".radio-waves")) == 1 and tab.count(css(".star-view")) == 1
  expect tab.attribute(css(".charge"), "width") == "{43.0 * 0.6}"
  go_to(tab, 19)
  expect (tab.attribute(css(".craft"), "style") else "").contains("6.8deg")
  expect tab.count(css(".radio-waves")) == 1 and tab.count(css(".star-view")) == 0
  go_to(tab, 60)
  expect tab.count(css(".radio-waves")) == 0 and tab.count(css(".star-view")) == 1
  expect tab.count(css(".lamp.marked")) == 3 and tab.count(css(".lamp.in_use")) == 1
}

test "the probe isn't shown sweeping from the second that Swap sensor is interrupted" {
  tab = open_tab("/?flight=long_night")
  expect caption_at(tab, 129) == "Sweeping the sky for stars" and tab.count(css(".puffs")) == 1
  for second in [130, 135] {
    expect caption_at(tab, second) == "Out of touch with Earth" and tab.count(css(".puffs")) == 0
  }
}
