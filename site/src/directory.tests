// The town's list. lane_list.tests has its section for the lanes.
import test_tabs { css }
import ./helpers {
  drive_with, drum_letters, expect_no_overlaps, is_in_dialog_view, lanes_offered, nameplate,
  open_game, rosettes, visit_lane,
}

with test_tabs

test "a street that's won leads on to the next, and has its rosette in the town's list" {
  tab = open_game()
  drive_with(tab, "PEYBAX")
  expect not tab.is_visible("Next street") and rosettes(tab).is_empty()
  drive_with(tab, "PEYBAR")
  expect rosettes(tab) == ["1st"]
  tab.click("Next street")
  expect nameplate(tab) == "Potting Lane" and drum_letters(tab) == "______"
  tab.click(css("#directory"))
  expect tab.is_visible("1 of 12 streets in bloom")
  expect rosettes(tab) == ["1st"] and rosettes(tab, within: "#street-0") == ["1st"]
  expect tab.texts(css("#street-11 small")) == ["10 letters, 3 drain covers"]
}

test "the list opens at the lanes while a lane is open, and at the top in the town" {
  set_time_limit(120s)
  (width, height) = each((390, 800), (360, 640))
  tab = open_game()
  tab.resize(width, height)
  visit_lane(tab, "Stiff", 7)
  for _ in 0..2 {
    tab.click(css("#directory"))
    expect is_in_dialog_view(tab, "#lanes-heading") and tab.is_focused(css("#lanes-heading"))
    expect is_in_dialog_view(tab, "#lanes-gentle .fingerpost")
    expect lanes_offered(tab)[0] == "Gentle Lane 1"
    expect not is_in_dialog_view(tab, "#street-0")
    tab.press("escape")
    expect tab.is_focused(css("#directory"))
    tab.reload()
  }

  tab.click(css("#directory"))
  tab.scroll_by(css("dialog"), 0.0, -5000.0)
  tab.click(css("#street-0"))
  tab.click(css("#directory"))
  expect is_in_dialog_view(tab, "dialog h2") and is_in_dialog_view(tab, "#street-0")
  expect not is_in_dialog_view(tab, "#lanes-heading")
}

test "in a lane, the list opens with Close in view, and it's still there at the list's end" {
  set_time_limit(60s)
  (width, height) = each((390, 800), (360, 640))
  tab = open_game("/?lane=stiff-7")
  tab.resize(width, height)
  tab.click(css("#directory"))
  close = "dialog > header button"
  shown = ["dialog > header", "#lanes-heading", "#lanes-gentle .fingerpost"]
  expect shown[1..].map(it => tab.texts(css(it))[0]) == ["Country lanes", "Gentle Lane 1"]
  expect tab.texts(css(close)) == ["Close"] and is_in_dialog_view(tab, close)
  expect shown.all(it => is_in_dialog_view(tab, it))
  expect_no_overlaps(shown.map(it => tab.bounding_box(css(it))))

  tab.scroll_by(css("dialog"), 0.0, 5000.0)
  expect is_in_dialog_view(tab, "#lanes-stiff") and is_in_dialog_view(tab, close)
  tab.tap("Close")
  expect tab.count(css("dialog")) == 0 and nameplate(tab) == "Stiff Lane 7"
}
