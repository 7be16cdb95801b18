// The plants and weeds that come up. coarse.tests has those of coarse words.
import test_tabs { css, wait }
import ./helpers {
  drive_with, expect_plants, grown_letters, inked_letters, notice, open_game, packets, plant_genera,
  plant_labels, rosettes, type_letters, visit_street, weed_labels, weedy_letters,
}

with test_tabs

test "each listed word sprouts its own plant once the drum has finished it" {
  tab = open_game()
  type_letters(tab, "PEYBAT")
  tab.press("enter")
  wait(1s)
  expect plant_genera(tab).is_empty()
  wait(1s)
  expect plant_genera(tab) == ["Peasia"]
  wait(5s)
  expect plant_genera(tab) == ["Peasia", "Poppia", "Basilia", "Peatia"]
}

test "nonsense comes up as labelled weeds, beside the plants" {
  tab = open_game()
  drive_with(tab, "PXYBAQ")
  expect plant_labels(tab) == ["Poppia papyracea", "Basilia gloriosa"]
  expect weed_labels(tab) == ["Sulking PXASdock", "Lesser PEAQweed"]
  expect weedy_letters(tab) == "PXASPEAQ"
  expect grown_letters(tab) == "POPPYBASIL"
  expect notice(tab).contains("The word list has no PXAS or PEAQ.")
}

test "a drum with an empty slot still rolls, and leaves a hole" {
  tab = open_game()
  drive_with(tab, "PEYBA")
  expect weed_labels(tab) == ["Stinking PEA_bane"]
  expect tab.count(css(".inked")) == 7 and tab.count(css("#square-17 .inked")) == 0
  expect notice(tab).contains("An empty slot prints nothing")
}

test "changing a letter puts fresh paper down for just the posters that it reaches" {
  tab = open_game()
  drive_with(tab, "PEYBAR")
  tab.click("Slot 5")
  tab.press("e")
  expect inked_letters(tab) == "PEPY"
}

test "High Street blooms with PEAK in place of PEAR, but only once that's been printed" {
  tab = open_game()
  type_letters(tab, "PEYBAK")
  expect notice(tab).contains("The drum is full.")
  drive_with(tab, "PEYBAK")
  expect notice(tab).contains("High Street is in full bloom!")
}

test "APPAL grows in Potting Lane, beside a weed that withholds the rosette" {
  tab = open_game()
  visit_street(tab, 2)
  drive_with(tab, "WALMRP")
  expect_plants(tab, "WORM APPAL GROW")
  expect rosettes(tab).is_empty()
  expect weed_labels(tab) == ["Bog ALMONdock"]
  expect packets(tab) == "GROW APPAL WORM"
}
