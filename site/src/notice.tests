import test_tabs { css, role }
import ./helpers { drive_with, open_game }

with test_tabs

const fill_the_drum = "An empty slot prints nothing, so fill the drum and roll again."

test "an empty slot doesn't hide a weed that has all its letters" {
  tab = open_game()
  drive_with(tab, "PEXBA")
  expect tab.texts(css(".grown b")).join("") == "PEASBASIL"
  expect tab.texts(role(:status)) == ["Weeds! The word list has no POPPX. {fill_the_drum}"]
}

test "a word that has an empty hole isn't named" {
  tab = open_game()
  drive_with(tab, "PEYBA")
  expect tab.texts(role(:status)) == ["Weeds! {fill_the_drum}"]
}
