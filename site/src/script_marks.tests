import test_tabs { css, open_tab }
import ./equipment { Unit }
import ./page_helpers { script_lines }
import ./review { Review }

with test_tabs

test "a mark tells all the lines of its second, without a fault's note" {
  var linked = Review(:textbook)
  linked.script.add(100, :inject(Unit { kind: :radio, side: :a }, :glitch))
  linked.script.add(100, :run_by_hand(:too_hot))
  tab = open_tab("/?flight=textbook#{linked.to_link()}")
  expect script_lines(tab)[1..]
    == ["1:40 Radio A glitches for 10 s (already dead)", "1:40 Cool down is run by hand"]
  expect tab.count(css(".mark")) == 2
  expect tab.is_visible("1:40 Radio A glitches for 10 s, Cool down is run by hand")
}
