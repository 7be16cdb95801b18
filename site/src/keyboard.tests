// Setting letters and pulling the whistle, from a real keyboard or from the one on the screen.
import test_tabs { css, open_tab, wait }
import ./helpers { drum_letters, open_game, sheet_letters, type_letters }

with test_tabs

test "typing fills the slots in turn, and comes round again" {
  tab = open_tab("/")
  type_letters(tab, "UVWXYZ")
  expect drum_letters(tab) == "UVWXYZ"
  expect sheet_letters(tab) == "UVAS" + "POUPW" + "XYSIL" + "PEYZ"
  type_letters(tab, "K")
  expect drum_letters(tab) == "KVWXYZ"
}

test "after a hole is touched, typing runs along the holes" {
  tab = open_tab("/")
  tab.click("Poster 2, letter 3")
  type_letters(tab, "PY")
  expect drum_letters(tab) == "P_Y___"
  expect tab.is_focused("Poster 3, letter 1")
}

test "the keys on the screen set and erase letters, and the hub empties the drum" {
  tab = open_tab("/")
  for target in ["Slot 4", "B", "A", "X", "Erase"] { tab.click(target) }
  expect drum_letters(tab) == "___BA_"
  tab.click("Clear the drum")
  tab.click("P")
  expect drum_letters(tab) == "P_____"
}

test "Backspace takes back what was just typed, or else the chosen letter" {
  tab = open_tab("/")
  type_letters(tab, "ABCDEF")
  tab.press("backspace")
  tab.press("backspace")
  expect drum_letters(tab) == "ABCD__"
  tab.click("Slot 2")
  tab.press("backspace")
  expect drum_letters(tab) == "A_CD__"
}

test "typing comes round from the last hole to the first, and Delete goes back the same way" {
  tab = open_game()
  tab.click("Poster 4, letter 4")
  type_letters(tab, "RP")
  expect drum_letters(tab) == "P____R" and tab.is_focused("Poster 1, letter 2")
  tab.press("delete")
  expect drum_letters(tab) == "_____R"
  tab.press("delete")
  expect drum_letters(tab) == "______" and tab.is_focused("Poster 4, letter 4")
}

test "the arrow keys go round the drum, and other keys set nothing" {
  tab = open_tab("/")
  for key in ["7", "é", "ctrl+c", "left", "z", "right", "shift+b"] { tab.press(key) }
  expect drum_letters(tab) == "_B___Z"
}

test "Enter pulls the whistle when nothing has the focus" {
  tab = open_game()
  tab.press("enter")
  expect tab.is_visible("Full steam!")
}

test "Enter pulls the whistle after the drum is cleared and set from the keys on the screen" {
  tab = open_game()
  for target in ["Clear the drum", "P", "E", "Y", "B", "A", "R"] { tab.click(target) }
  tab.press("enter")
  expect drum_letters(tab) == "PEYBAR" and tab.is_visible("Full steam!")
}

test "coming back to the window leaves the cursor where it was" {
  tab = open_game()
  for target in ["Slot 1", "P", "E", "Y"] { tab.click(target) }
  tab.fire_event(css(":focus"), "focus")
  tab.click("B")
  expect drum_letters(tab) == "PEYB__"
}

test "whatever had the focus, any key on either keyboard brings it to the cursor" {
  set_time_limit(120s)
  tab = open_game()
  is_on_screen = each(false, true)
  for control in [
    "Clear the drum", "Clue for poster 1", "Sound", "Seed album", "Pull the whistle",
    css("#directory"),
  ] {
    for (label, key, cursor) in [("P", "p", "Slot 2"), ("Erase", "backspace", "Slot 1")] {
      tab.focus(control)
      if is_on_screen { tab.click(label) } else { tab.press(key) }
      expect tab.is_focused(cursor)
    }
  }

  tab.click("Poster 2, letter 3")
  if is_on_screen { tab.click("P") } else { tab.press("p") }
  expect tab.is_focused("Poster 2, letter 5")
}

test "in a small window, the keys on the screen stay put while the drum is out of sight" {
  tab = open_game()
  tab.set_reduced_motion(true)
  tab.resize(600, 640)
  before = tab.bounding_box(css(".keyboard"))
  expect tab.bounding_box("Slot 2").y > 640.0
  tab.tap("P")
  expect tab.bounding_box(css(".keyboard")) == before and drum_letters(tab) == "P_____"
}

test "in a small window, the street is in sight however the whistle is pulled" {
  set_time_limit(60s)
  tab = open_game()
  tab.set_reduced_motion(true)
  tab.resize(700, 560)
  focused = each("", "Slot 1", "Poster 4, letter 4", "Pull the whistle")
  if not focused.is_empty() { tab.focus(focused) }
  tab.press("enter")
  wait(1s)
  street = tab.bounding_box(css("#scene"))
  expect tab.is_visible("Full steam!") and -1.0 < street.y < 561.0 - street.height
}
