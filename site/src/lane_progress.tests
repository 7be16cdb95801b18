import test_tabs { css }
import ./helpers {
  drive_with, lane_names, nameplate, notice, open_game, open_saved_game, save_with, visit_lane,
  visit_street, wins_in,
}
import ./town

test "the next lane passes over those that are won, and stays in its grade" {
  var progress = Progress()
  for number in [1, 5, 6, 998, 999] { progress.record_drive("Stiff Lane {number}", [], true) }
  progress.record_drive("Gentle Lane 7", [], true)
  (from, to) = each((1, 2), (5, 7), (6, 7), (998, 2), (999, 2))
  expect next_to_win(progress, Lane { grade: :stiff, number: from })
    == Lane { grade: :stiff, number: to }
}

test "Next lane goes round from 999 to the first that isn't won, and High Street is plain"
    with test_tabs {
  set_time_limit(120s)
  tab = open_game("/?lane=middling-1")
  drive_with(tab, "LEAVYNAD")
  expect not tab.is_visible("Next street")
  tab.click("Next lane")
  drive_with(tab, "CALHATLA")
  visit_lane(tab, "Middling", 999)
  expect not tab.is_visible("Next lane")
  drive_with(tab, "FUISACTR")
  tab.click("Next lane")
  expect nameplate(tab) == "Middling Lane 3" and tab.address() == "/?lane=middling-3"
  visit_street(tab, 1)
  tab.reload()
  expect nameplate(tab) == "High Street" and tab.address() == "/"
}

test "the last lane of a grade says that there's no next one, and isn't best in show"
    with test_tabs {
  set_time_limit(240s)
  tab = open_saved_game(save_with(visits: wins_in(lane_names("Gentle")[1..])))
  visit_lane(tab, "Gentle", 1)
  drive_with(tab, "WELDGE")
  expect notice(tab)
    == "Gentle Lane 1 is in full bloom! There's no next lane, since you've won every Gentle one."
  expect tab.count(css(".notice button")) == 0

  visit_street(tab, 12)
  drive_with(tab, "FRENTHPOOS")
  expect tab.texts(css(".notice button")) == ["Next street"]
  tab.click("Next street")
  expect nameplate(tab) == "High Street"
}

test "Best in show leads to the lanes, where it isn't said again" with test_tabs {
  set_time_limit(240s)
  others = town.streets[1..].map(street => copy street.name)
  tab = open_saved_game(save_with(visits: wins_in(others)))
  tab.set_reduced_motion(true)
  tab.resize(390, 800)
  drive_with(tab, "PEYBAR")
  expect notice(tab).contains("Best in show!")
  tab.click("To the lanes")
  expect tab.is_focused(css("#lanes-heading"))
  for target in [css("#lanes-heading"), "Gentle Lane 1", "Stiff Lane 1"] {
    expect 0.0 < tab.bounding_box(target).y < 740.0
  }

  tab.click("Gentle Lane 1")
  drive_with(tab, "WELDGE")
  expect notice(tab) == "Gentle Lane 1 is in full bloom!"
  expect tab.texts(css(".notice button")) == ["Next lane"]
}
