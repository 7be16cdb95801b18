// Measures every one of the lanes. That takes too long for the gate, so slow/every_lane.sh runs it.
// That picks each test by the grade in its name.
import test_tabs { browser_only }
import ./helpers {
  expect_fits_large_phone, expect_fits_small_phone, nameplate, open_phone, visit_lane,
}

with test_tabs

// The message about a lost save stays up throughout, and takes its share of the screen.
fn expect_lanes_fit(grade: Str) {
  tab = open_phone(390, 800, save: "compost")
  for number in 1..=999 {
    tab.resize(390, 800)
    visit_lane(tab, grade, number)
    expect nameplate(tab) == "{grade} Lane {number}"
    expect_fits_large_phone(tab)
    tab.resize(360, 640)
    expect_fits_small_phone(tab)
  }
}

test "every Gentle lane fits both phones" {
  browser_only()
  set_time_limit(60m)
  expect_lanes_fit("Gentle")
}

test "every Middling lane fits both phones" {
  browser_only()
  set_time_limit(60m)
  expect_lanes_fit("Middling")
}

test "every Stiff lane fits both phones" {
  browser_only()
  set_time_limit(60m)
  expect_lanes_fit("Stiff")
}
