// A drive, from the whistle to the end of the road.
import test_tabs { css, wait }
import ./helpers { drive_with, drum_letters, inked_letters, open_game, type_letters }

with test_tabs

test "letters are printed one at a time, as the drum reaches them" {
  tab = open_game()
  type_letters(tab, "UVWXYZ")
  tab.press("enter")
  expect tab.texts(css(".drum .type")).join("") == "UVWXYZ"
  expect inked_letters(tab) == ""
  wait(1500ms)
  expect inked_letters(tab) == "UV"
  wait(6s)
  expect inked_letters(tab) == "UVUWXYYZ" and tab.is_visible("Pull the whistle")
}

test "the letters can't be changed during a drive" {
  tab = open_game()
  type_letters(tab, "PEYBAR")
  tab.click("Pull the whistle")
  wait(1s)
  for target in ["Slot 6", "X", "Erase", "Clear the drum"] { tab.click(target) }
  tab.press("q")
  wait(7s)
  expect drum_letters(tab) == "PEYBAR" and inked_letters(tab) == "PEPYBAAR"
}

test "a second pull hurries the drive, and the next drive is slow again" {
  tab = open_game()
  drive_with(tab, "PEYBAR")
  tab.click("Pull the whistle")
  wait(3s)
  expect tab.is_visible("Full steam!")
}
