// The lanes, on an upright phone.
import test_tabs { css, wait }
import ./helpers {
  controls, drive_with, expect_fits_large_phone, expect_fits_small_phone, expect_in_view,
  expect_lit, lane_names, nameplate, notice, open_phone, save_with, visit_lane, visit_street,
  wins_in,
}
import ./plans { Plan }
import ./solver { all_lanes }
import ./town

with test_tabs

test "at 390 by 800, the longest Stiff lane is all in view, and each slot marks just its holes" {
  set_time_limit(300s)
  lengths = all_lanes(:stiff).map(street => street.road.squares.size)
  expect lengths.max() == 38 and lengths.find(38) == 83 - 1
  plan = Plan { slots: 10, pieces: "012CH # B7NC0 # BL4C6 PA9D1 T34C6 # 89OU2 3I5S7" }

  tab = open_phone(390, 800)
  visit_lane(tab, "Stiff", 83)
  expect tab.bounding_boxes(css(controls)).size == 7 + 11 + 27 + 1
  for slot in reverse 0..10 {
    tab.tap("Slot {slot + 1}")
    expect_in_view(tab, "main, #scene, {controls}", 390, 800)
    expect_lit(tab, slot, plan.holes_of(slot))
  }
}

// These have each grade's widest words, the most letters, the most and fewest squares and the
// longest name.
const hardest_to_fit: List<(Text, Int, Int)> = [
  ("Gentle", 602, 6), ("Middling", 105, 8), ("Stiff", 250, 10), ("Stiff", 2, 10), ("Stiff", 83, 10),
  ("Gentle", 721, 6), ("Middling", 999, 8),
]

test "at 390 by 800, the lanes that are hardest to fit are all in view with the longest messages" {
  set_time_limit(300s)
  tab = open_phone(390, 800, save: "compost")
  for (grade, number, slots) in hardest_to_fit {
    visit_lane(tab, grade, number)
    before = tab.bounding_boxes(css(controls))
    for letters in ["W".repeat(slots - 1), "W".repeat(slots)] {
      drive_with(tab, letters)
      expect_fits_large_phone(tab)
      expect tab.bounding_boxes(css(controls)) == before
    }
  }

  visit_lane(tab, "Stiff", 250)
  drive_with(tab, "CHWERTIOUD")
  expect tab.is_visible("Next lane")
  expect_in_view(tab, "main, #scene, .notice button, {controls}", 390, 800)
  tab.visit("/?lane=stiff-1000")
  expect nameplate(tab) == "Stiff Lane 250" and tab.is_visible("There's no such lane.")
  expect_in_view(tab, "main, #scene, .notice button, {controls}", 390, 800)
}

test "at 360 by 640, those lanes' controls share a screen, and the whistle shows the drive" {
  set_time_limit(300s)
  tab = open_phone(360, 640)
  for (grade, number, _) in hardest_to_fit {
    visit_lane(tab, grade, number)
    expect_fits_small_phone(tab)
    tab.tap("Pull the whistle")
    wait(1s)
    expect_in_view(tab, "#scene, .drum", 360, 640)
  }
}

test "at 390 by 800, Stiff Lane 7 is all in view with a coarse weed up" {
  set_time_limit(120s)
  tab = open_phone(390, 800)
  visit_lane(tab, "Stiff", 7)
  drive_with(tab, "LANPSSHEGS")
  expect notice(tab).contains("STORG or DHESS or SNOUS. Mind your language, please.")
  expect_in_view(tab, "main, #scene, .notice, {controls}", 390, 800)
}

// The first three name five wide weeds and ask for a full drum. The fourth names six, and the last
// wins.
const longest_coarse_notices: List<(Text, Int, Text)> = [
  ("Stiff", 380, "MMMMMMO_BM"), ("Stiff", 718, "_WWWWWWAMN"), ("Stiff", 960, "OWWWWWWWC_"),
  ("Stiff", 380, "WWWWWWOWBW"), ("Stiff", 904, "BLOBEPEZRA"),
]

test "the longest notices about language fit both phones" {
  set_time_limit(300s)
  tab = open_phone(390, 800, save: "compost")
  for (grade, number, letters) in longest_coarse_notices {
    tab.resize(390, 800)
    visit_lane(tab, grade, number)
    before = tab.bounding_boxes(css(controls))
    drive_with(tab, letters)
    expect notice(tab).contains("Mind your language, please.")
    expect_fits_large_phone(tab)
    expect_in_view(tab, ".notice > *", 390, 800)
    expect tab.bounding_boxes(css(controls)) == before

    tab.resize(360, 640)
    expect_fits_small_phone(tab)
    expect_in_view(tab, ".notice > *", 360, 640)
  }
}

test "a grade's last win says that there's no next lane, and fits, even with a coarse weed" {
  set_time_limit(120s)
  others = lane_names("Stiff").filter(name => name != "Stiff Lane 904")
  tab = open_phone(390, 800, save: save_with(visits: wins_in(others)))
  visit_lane(tab, "Stiff", 904)
  drive_with(tab, "BLOBEPEZRA")
  expect notice(tab)
    == "Weeds! Mind your language, please. Stiff Lane 904 is won all the same. "
      + "There's no next lane, since you've won every Stiff one."
  expect_in_view(tab, "main, #scene, .notice, {controls}", 390, 800)
  tab.resize(360, 640)
  expect_fits_small_phone(tab)
  expect_in_view(tab, ".notice", 360, 640)
}

// The lanes fill the album far faster than the town could, and its tally widens as they do.
test "at 390 by 800, the longest names fit beside a large album's tally, even at Best in show" {
  set_time_limit(300s)
  album = List<Text>.filled(each(100, 8000), "PEAS")
  wins = wins_in(town.streets.map(street => copy street.name))
  tab = open_phone(390, 800, save: save_with(visits: wins, album: album))
  visit_street(tab, 12)
  for letters in ["WWWWWWWWW", "FRENTHPOOS"] {
    drive_with(tab, letters)
    expect_in_view(tab, "main, #scene, {controls}", 390, 800)
  }

  expect tab.is_visible("To the lanes")
  visit_lane(tab, "Middling", 999)
  expect_in_view(tab, "main, #scene, {controls}", 390, 800)
}
