// The whole page, on an upright phone.
import test_tabs { BrowserTab, css, open_blank_tab, wait }
import ./helpers { visit_street }

with test_tabs

const controls = ".word, .dial button, .keyboard button, .whistle"

fn open_phone(width: Int, height: Int, save: Str? = none) -> BrowserTab {
  tab = open_blank_tab()
  tab.add_touch_screen()
  tab.store(:local, "progress", save)
  tab.resize(width, height)
  tab.visit("/")
  tab.set_frame_rate(10)
  tab.set_reduced_motion(true)
  tab
}

fn expect_in_view(tab: BrowserTab, selectors: Str, width: Int, height: Int) {
  for box in tab.bounding_boxes(css(selectors)) {
    expect 0.0 <= box.x and box.x + box.width <= F64(width)

    // The page scrolls by whole pixels.
    expect 0.0 <= box.y.round() and (box.y + box.height).round() <= F64(height)
  }
}

test "at 390 by 800, The Grand Avenue is won by touch, and the page never scrolls" {
  set_time_limit(120s)
  tab = open_phone(390, 800)
  visit_street(tab, 12)
  expect tab.bounding_boxes(css(controls)).size == 7 + 11 + 27 + 1
  for target in ["F", "R", "E", "N", "T", "H", "P", "O", "O", "S", "Pull the whistle"] {
    expect_in_view(tab, "main, #scene, {controls}", 390, 800)
    tab.tap(target)
  }

  wait(12s)
  expect_in_view(tab, "main, #scene, {controls}", 390, 800)
  expect tab.texts(css(".rosette text")) == ["1st"]
}
