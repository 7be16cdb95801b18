import test_tabs { BrowserTab, css }
import ./helpers { open_game, visit_street }
import ./plans { plans }

with test_tabs

// How many words each row has, with the fewest first.
fn row_sizes(tab: BrowserTab) -> List<Int> {
  var rows = Map<Text, Int>()
  for box in tab.bounding_boxes(css(".word")) { rows.get_or_insert(box.y.to_fixed(0), 0) += 1 }
  rows.values().sorted()
}

test "at 1280 by 800, The Grand Avenue's words lie in one row, or in rows of four and three" {
  tab = open_game()
  tab.resize(1280, 800)
  visit_street(tab, 12)
  expect row_sizes(tab) is [7] | [3, 4]
}

test "in every street, words that need two rows of a wide window are shared evenly" {
  set_time_limit(120s)
  tab = open_game()
  tab.set_reduced_motion(true)
  for number in 1..=plans.size {
    visit_street(tab, number)
    tab.click("Clue for poster 2")
    for width in [1024, 1280, 1440] {
      tab.resize(width, 800)
      rows = row_sizes(tab)
      expect rows.size <= 2 and rows[rows.size - 1] - rows[0] <= 1
    }
  }
}
