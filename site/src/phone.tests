// The whole page, on an upright phone.
import test_tabs { css, wait }
import ./helpers {
  controls, drive_with, expect_fits_large_phone, expect_fits_small_phone, expect_in_view,
  open_phone, rosettes, visit_street,
}
import ./plans { plans }

with test_tabs

test "at 390 by 800, The Grand Avenue is won by touch, and the page never scrolls" {
  set_time_limit(120s)
  tab = open_phone(390, 800)
  visit_street(tab, 12)
  expect tab.bounding_boxes(css(controls)).size == 7 + 11 + 27 + 1
  for letter in "FRENTHPOOS".chars {
    tab.tap(css(".keyboard button", text: "{letter}"))
    expect_in_view(tab, "main, #scene, {controls}", 390, 800)
  }

  tab.tap("Pull the whistle")
  wait(12s)
  expect_in_view(tab, "main, #scene, {controls}", 390, 800)
  expect rosettes(tab) == ["1st"]
}

test "at 390 by 800, every street is all in view, even with the longest messages" {
  set_time_limit(180s)
  tab = open_phone(390, 800, save: each(none, some("compost")))
  for number, plan in plans {
    visit_street(tab, number + 1)
    expect_fits_large_phone(tab)
    before = tab.bounding_boxes(css(controls))

    // This names nearly every word as a weed, and asks for a full drum too.
    drive_with(tab, "W".repeat(plan.slots - 1))
    expect_fits_large_phone(tab)
    expect tab.bounding_boxes(css(controls)) == before
  }

  visit_street(tab, 11)
  drive_with(tab, "PYSORNPLE")
  expect tab.is_visible("Next street")
  expect_in_view(tab, "main, #scene, .notice button, {controls}", 390, 800)
}

test "at 360 by 640, every street's controls share a screen, and the whistle shows the drive" {
  set_time_limit(180s)
  tab = open_phone(360, 640)
  for number in 1..=plans.size {
    visit_street(tab, number)
    expect_fits_small_phone(tab)
    tab.tap("Pull the whistle")
    wait(1s)
    expect_in_view(tab, "#scene, .drum", 360, 640)
  }
}

test "with every clue open, the whistle still brings the drive into view" {
  tab = open_phone(360, 640)
  visit_street(tab, 12)
  for poster in 1..=7 { tab.tap("Clue for poster {poster}") }
  tab.scroll_by(css(".notice"), 0.0, 1000.0)
  expect tab.bounding_box(css("#scene")).y < 0.0

  // The whistle is now where the last clue was, and an instant tap would count as a double press.
  wait(1s)
  tab.tap("Pull the whistle")
  wait(1s)
  expect_in_view(tab, "#scene, .drum", 360, 640)
}

test "a hole in the picture can be touched right up to its corner" {
  tab = open_phone(360, 640)
  tab.tap("Poster 2, letter 3")
  box = tab.bounding_box(css("#square-1 .hole"))
  tab.finger_down(css(".stage"), box.x + 1.0, box.y + 1.0 - tab.bounding_box(css(".stage")).y)
  tab.finger_up()
  expect tab.attribute("Poster 1, letter 2", "aria-pressed") == "true"
}
