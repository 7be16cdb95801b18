// How a lit hole looks, on the sheet and in the picture.
import test_tabs { BrowserTab, css }
import ./helpers { open_game, visit_street }

with test_tabs

// Each of these marks is drawn at its own hole, and no other hole has one.
fn expect_marked(tab: BrowserTab, marks: Str, holes: [Text]) {
  drawn = tab.bounding_boxes(css(marks))
  expect drawn.size == holes.size
  for i, mark in drawn {
    hole = tab.bounding_box(holes[i])
    expect mark.overlaps(hole) and mark.width >= 8.0 and mark.height >= 8.0
    expect (mark.x + mark.width / 2.0 - hole.x - hole.width / 2.0).abs() < 1.0
  }
}

test "touching a slot marks just its holes, in both places, and moves no hole" {
  set_time_limit(60s)
  (width, height) = each((1280, 800), (390, 800))
  tab = open_game()
  tab.set_reduced_motion(true)
  tab.resize(width, height)
  visit_street(tab, 12)
  before = tab.bounding_boxes(css(".sheet .hole"))

  tab.tap("Slot 7")
  expect_marked(tab, ".sheet .mark", ["Poster 2, letter 2", "Poster 4, letter 1"])
  expect_marked(tab, "#scene .mark", [css("#square-6 .hole"), css("#square-16 .hole")])
  expect tab.bounding_boxes(css(".sheet .hole")) == before

  tab.tap("Slot 6")
  expect_marked(tab, ".sheet .mark", ["Poster 7, letter 5"])
  expect_marked(tab, "#scene .mark", [css("#square-35 .hole")])
  expect tab.bounding_boxes(css(".sheet .hole")) == before
}
