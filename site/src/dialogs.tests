// What holds for both of the page's dialogs, the town's list and the album.
// slow/every_text_size.sh runs the whole of this file with larger text.
import test_tabs { BrowserTab, css }
import ./helpers {
  SavedVisit, is_in_dialog_view, lane_names, open_saved_game, save_with, visits_to,
}

with test_tabs

const close = "dialog > header button"
const openers: List<Text> = ["#directory", `[aria-label="Seed album"]`]
const windows: List<(Int, Int)> = [(360, 640), (390, 800), (667, 375), (900, 500)]

// Both dialogs are too long for each of those windows.
fn open_long_dialog(opener: Str, width: Int, height: Int) -> BrowserTab {
  visits = visits_to(lane_names("Gentle")[..12], SavedVisit { clues: [0] })
  album = List<Text>.filled(11, "PEAS")
  tab = open_saved_game(save_with(street: "Stiff Lane 7", visits: visits, album: album))
  tab.set_reduced_motion(true)
  tab.resize(width, height)
  tab.click(css(opener))
  tab
}

// Pointing fails if something else lies over that spot.
fn expect_close_in_view(tab: BrowserTab) {
  expect is_in_dialog_view(tab, close) and not tab.overflows_horizontally(css("dialog"))
  tab.point_at(css(close), 10.0, 10.0)
}

test "wherever a dialog is scrolled to, Close is in view" {
  set_time_limit(120s)
  (width, height) = each(windows)
  tab = open_long_dialog(each(openers), width, height)
  expect_close_in_view(tab)
  tab.scroll_by(css("dialog"), 0.0, -9000.0)
  end = "dialog > :last-child"
  expect not is_in_dialog_view(tab, end)
  for distance in [60.0, 200.0, 500.0, 9000.0] {
    tab.scroll_by(css("dialog"), 0.0, distance)
    expect_close_in_view(tab)
  }

  tab.click("Close")
  expect tab.count(css("dialog")) == 0
}

// This leaves out the bottom edge. A test's step scrolls as if there were no text-transform, so it
// stops short for a nameplate that only needs two lines in capitals.
fn expect_focus_below_header(tab: BrowserTab) {
  (header, dialog) = (tab.bounding_box(css("dialog > header")), tab.bounding_box(css("dialog")))
  focus = tab.bounding_box(css(":focus"))
  expect header.y + header.height <= focus.y and focus.y + 24.0 <= dialog.y + dialog.height
}

test "as the focus goes down a dialog and back up, both it and Close stay in view" {
  set_time_limit(240s)
  (width, height) = each(windows)
  tab = open_long_dialog(each(openers), width, height)
  controls = tab.count(css("dialog :is(button, input):enabled"))
  tab.focus("Close")
  for key in ["tab", "shift+tab"] {
    for _ in 1..controls {
      tab.press(key)
      expect is_in_dialog_view(tab, close)
      if not tab.is_focused("Close") { expect_focus_below_header(tab) }
    }

    expect tab.is_focused("Close") == (key == "shift+tab")
  }
}
