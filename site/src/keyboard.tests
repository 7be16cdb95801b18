import test_tabs { css, wait }
import ./helpers { drum_letters, open_game }

with test_tabs

test "Enter pulls the whistle after the drum is cleared and set from the keys on the screen" {
  tab = open_game()
  for target in ["Clear the drum", "P", "E", "Y", "B", "A", "R"] { tab.click(target) }
  tab.press("enter")
  expect drum_letters(tab) == "PEYBAR" and tab.is_visible("Full steam!")
}

test "coming back to the window leaves the cursor where it was" {
  tab = open_game()
  for target in ["Slot 1", "P", "E", "Y"] { tab.click(target) }
  tab.fire_event(css(":focus"), "focus")
  tab.click("B")
  expect drum_letters(tab) == "PEYB__"
}

test "whatever had the focus, any key on either keyboard brings it to the cursor" {
  set_time_limit(120s)
  tab = open_game()
  is_on_screen = each(false, true)
  for control in [
    "Clear the drum", "Clue for poster 1", "Sound", "Seed album", "Pull the whistle",
    css("#directory"),
  ] {
    for (label, key, cursor) in [("P", "p", "Slot 2"), ("Erase", "backspace", "Slot 1")] {
      tab.focus(control)
      if is_on_screen { tab.click(label) } else { tab.press(key) }
      expect tab.is_focused(cursor)
    }
  }

  tab.click("Poster 2, letter 3")
  if is_on_screen { tab.click("P") } else { tab.press("p") }
  expect tab.is_focused("Poster 2, letter 5")
}

test "in a small window, the keys on the screen stay put while the drum is out of sight" {
  tab = open_game()
  tab.set_reduced_motion(true)
  tab.resize(600, 640)
  before = tab.bounding_box(css(".keyboard"))
  expect tab.bounding_box("Slot 2").y > 640.0
  tab.tap("P")
  expect tab.bounding_box(css(".keyboard")) == before and drum_letters(tab) == "P_____"
}

test "in a small window, the street is in sight however the whistle is pulled" {
  set_time_limit(60s)
  tab = open_game()
  tab.set_reduced_motion(true)
  tab.resize(700, 560)
  focused = each("", "Slot 1", "Poster 4, letter 4", "Pull the whistle")
  if not focused.is_empty() { tab.focus(focused) }
  tab.press("enter")
  wait(1s)
  street = tab.bounding_box(css("#scene"))
  expect tab.is_visible("Full steam!") and -1.0 < street.y < 561.0 - street.height
}
