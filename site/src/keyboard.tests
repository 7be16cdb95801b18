import test_tabs { css, wait }
import ./helpers { drum_letters, open_game }

with test_tabs

test "Enter pulls the whistle after the drum is cleared and set from the keys on the screen" {
  tab = open_game()
  for target in ["Clear the drum", "P", "E", "Y", "B", "A", "R"] { tab.click(target) }
  tab.press("enter")
  expect drum_letters(tab) == "PEYBAR" and tab.is_visible("Full steam!")
}

test "coming back to the window leaves the cursor where it was" {
  tab = open_game()
  for target in ["Slot 1", "P", "E", "Y"] { tab.click(target) }
  tab.fire_event(css(":focus"), "focus")
  tab.click("B")
  expect drum_letters(tab) == "PEYB__"
}
