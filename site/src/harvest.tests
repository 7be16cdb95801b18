// When a street is won and its packets are kept, and when not.
import test_tabs { css, wait }
import ./helpers {
  SavedVisit, drive_with, notice, open_game, packets, rosettes, save_with, tally, type_letters,
  visit_street, visits_to,
}
import ./stock

with test_tabs

test "leaving in the middle of a drive wins neither street" {
  tab = open_game()
  type_letters(tab, "PEYBAR")
  tab.press("enter")
  wait(2s)
  visit_street(tab, 2)
  wait(8s)
  expect tab.count(css(".inked")) == 0
  visit_street(tab, 1)
  expect tab.count(css(".inked")) == 0
  tab.click(css("#directory"))
  expect tab.is_visible("0 of 12 streets in bloom")
}

test "a street is won once its last plant is up, without waiting for the steamroller to park" {
  set_time_limit(60s)
  tab = open_game()
  type_letters(tab, "PEYBAR")
  tab.press("enter")
  wait(5s)
  expect tab.count(css(".plant")) == 4 and tab.is_visible("Full steam!")
  if each(true, false) { tab.reload() } else { visit_street(tab, 1) }
  expect rosettes(tab) == ["1st"] and tally(tab) == "4"
}

test "a weed whose word has since joined the list earns its packet and the street's rosette" {
  tab = open_game()
  visit = SavedVisit { letters: "PEYBAR", printed: ["PEAS", "POPPY", "BASIL", "PEAR"] }
  save = save_with(visits: visits_to(["High Street"], visit), album: ["PEAS", "POPPY", "BASIL"])
  tab.store(:local, "progress", save, is_heard: false)
  tab.reload()
  expect notice(tab).contains("High Street is in full bloom!")
  expect rosettes(tab) == ["1st"] and tally(tab) == "4"
}

test "one weed on the last street's last poster wins nothing, and stays out of the album" {
  set_time_limit(60s)
  tab = open_game()
  visit_street(tab, 12)
  drive_with(tab, "CLALEHPOOS")
  expect notice(tab).contains("The word list has no BALCH.")
  expect tab.count(css("#scene .plant")) == 6 and tab.count(css(".weed")) == 1
  expect packets(tab) == "GOOSE CLOSE PEAS SCALE SPOON CLOG"
  tab.click(css("#directory"))
  expect tab.is_visible("0 of 12 streets in bloom")
}

test "a listed word that isn't in the stock wins a lane's first prize, and goes in the album" {
  set_time_limit(240s)
  expect not stock.words.has("SCOUT")
  tab = open_game("/?lane=gentle-2")
  drive_with(tab, "SCONRA")
  expect rosettes(tab) == ["1st"]
  expect notice(tab) == "Gentle Lane 2 is in full bloom!"
  expect packets(tab) == "STRAW RUST APRON SCOUT"
}
