// How a lit hole looks, on the sheet and in the picture. highlight.tests has which holes are lit.
// test/marks.sh runs the whole of this file.
import test_tabs { BoundingBox, BrowserTab, browser_only, css }
import ./helpers { drive_with, open_game, visit_street }
import ./plans { plans }

with test_tabs

// Each of these marks is drawn at its own hole, and no other hole has one.
fn expect_marked(tab: BrowserTab, marks: Str, holes: [Text]) {
  drawn = tab.bounding_boxes(css(marks))
  expect drawn.size == holes.size
  for i, mark in drawn {
    hole = tab.bounding_box(holes[i])
    expect mark.overlaps(hole) and mark.width >= 8.0 and mark.height >= 8.0
    expect (mark.x + mark.width / 2.0 - hole.x - hole.width / 2.0).abs() < 1.0
  }
}

test "touching a slot marks just its holes, in both places, and moves no hole" {
  set_time_limit(60s)
  (width, height) = each((1280, 800), (390, 800))
  tab = open_game()
  tab.set_reduced_motion(true)
  tab.resize(width, height)
  visit_street(tab, 12)
  before = tab.bounding_boxes(css(".sheet .hole"))

  tab.tap("Slot 7")
  expect_marked(tab, ".sheet .mark", ["Poster 2, letter 2", "Poster 4, letter 1"])
  expect_marked(tab, "#scene .mark", [css("#square-6 .hole"), css("#square-16 .hole")])
  expect tab.bounding_boxes(css(".sheet .hole")) == before

  tab.tap("Slot 6")
  expect_marked(tab, ".sheet .mark", ["Poster 7, letter 5"])
  expect_marked(tab, "#scene .mark", [css("#square-35 .hole")])
  expect tab.bounding_boxes(css(".sheet .hole")) == before
}

port Screenshots {
  load(name: Str)

  // Each pixel of a rectangle, from 0 for black to 255 for white.
  greys(name: Str, left: Int, top: Int, width: Int, height: Int) -> List<Int>
}

fn photograph(tab: BrowserTab, name: Str) {
  tab.screenshot(name)
  Screenshots.load(name)
}

// The share of an area's pixels whose grey differs by at least this much between two screenshots.
fn share_changed(first: Str, second: Str, area: BoundingBox, least: Int) -> F64 {
  sides = [area.x, area.y, area.width, area.height].map(
    it => it.round().to_int() else panic("the area has no size")
  )
  before = Screenshots.greys(first, sides[0], sides[1], sides[2], sides[3])
  after = Screenshots.greys(second, sides[0], sides[1], sides[2], sides[3])
  var changed = 0
  for i, grey in before {
    if (grey - after[i]).abs() >= least { changed += 1 }
  }

  F64(changed) / F64(before.size)
}

// This sees the screen in grey, as a player might who can't tell the colours apart.
test "a hole's pixels change, in its fill and above it, just when it's lit"
    with Screenshots = process("../read_screenshots.mjs") {
  browser_only()
  set_time_limit(180s)
  width = each(1280, 390)
  tab = open_game()
  tab.set_reduced_motion(true)
  tab.resize(width, 800)
  visit_street(tab, 12)

  // A drive leaves ink in the holes, with plants and a weed above them.
  if each(false, true) { drive_with(tab, "CLALEHPOOS") }

  slots_of_holes = plans[11].squares().bytes.filter_map(square => square.to_digit(10))
  for slot in 0..10 {
    // Pointing at a second slot lights its holes instead, without scrolling the picture.
    other = (slot + 5) % 10
    tab.click("Slot {slot + 1}")
    photograph(tab, "chosen")
    tab.hover("Slot {other + 1}")
    photograph(tab, "pointed")

    for place in [".sheet", "#scene"] {
      var seen = 0
      for i, hole in tab.bounding_boxes(css("{place} .hole")) {
        if hole.x < 0.0 or hole.x + hole.width > F64(width) { continue }
        (x, y) = (hole.x + hole.width / 2.0, hole.y + hole.height / 2.0)
        face = BoundingBox { x: x - 6.0, y: y - 9.0, width: 12.0, height: 18.0 }
        above = BoundingBox { x: x - 6.0, y: hole.y - 8.0, width: 12.0, height: 7.0 }
        fill = share_changed("chosen", "pointed", face, 10)
        mark = share_changed("chosen", "pointed", above, 80)
        if slots_of_holes[i] == slot or slots_of_holes[i] == other {
          expect fill > 0.75 and mark > 0.4
          seen += 1
        } else {
          expect fill == 0.0 and mark == 0.0
        }
      }

      expect seen > 0
    }
  }
}
