import test_tabs { css, role, wait }
import ./helpers { drive_with, drum_letters, open_game, type_letters, visit_street }

with test_tabs

test "a street that's won gets a rosette, and leads on to the next" {
  tab = open_game()
  drive_with(tab, "PEYBAX")
  expect not tab.is_visible("Next street") and tab.count(css(".rosette")) == 0
  drive_with(tab, "PEYBAR")
  expect tab.count(css(".rosette")) == 1
  tab.click("Next street")
  expect tab.texts(css("#directory b")) == ["Potting Lane"] and drum_letters(tab) == "______"
  tab.click(css("#directory"))
  expect tab.is_visible("1 of 12 streets in bloom")
  expect tab.count(css(".rosette")) == 1 and tab.count(css("#street-0 .rosette")) == 1
  expect tab.texts(css("#street-11 small")) == ["10 letters, 3 drain covers"]
}

test "each clue stays with its poster, even after a reload, and lowers the prize" {
  (taken, prize) = each((0, "1st"), (1, "2nd"), (2, "2nd"), (3, "3rd"))
  tab = open_game()
  for poster in 2..2 + taken { tab.click("Clue for poster {poster}") }
  tab.reload()
  clues: List<Text> = ["Red flower of the cornfield", "The herb in pesto", "The partridge's tree"]
  expect tab.texts(css(".clue p")) == clues[..taken]
  drive_with(tab, "PEYBAR")
  expect tab.texts(css(".rosette text")) == [prize]
  tab.click("Next street")
  expect tab.count(css(".clue p")) == 0
}

test "a rosette outlasts any clues and weeds that come after it" {
  tab = open_game()
  drive_with(tab, "PEYBAR")
  tab.click("Clue for poster 1")
  drive_with(tab, "XXXXXX")
  drive_with(tab, "PEYBAT")
  expect tab.texts(css(".rosette text")) == ["1st"]
}

test "a reload keeps the street, each street's letters, and what has grown" {
  tab = open_game()
  drive_with(tab, "PEYBAR")
  visit_street(tab, 12)
  type_letters(tab, "FRE")
  tab.reload()
  expect drum_letters(tab) == "FRE_______"
  visit_street(tab, 1)
  expect drum_letters(tab) == "PEYBAR" and tab.count(css(".plant")) == 4
}

test "leaving in the middle of a drive wins neither street" {
  tab = open_game()
  type_letters(tab, "PEYBAR")
  tab.press("enter")
  wait(2s)
  visit_street(tab, 2)
  wait(8s)
  expect tab.count(css(".inked")) == 0
  visit_street(tab, 1)
  expect tab.count(css(".inked")) == 0
  tab.click(css("#directory"))
  expect tab.is_visible("0 of 12 streets in bloom")
}

test "two tabs that win different streets at once keep both rosettes" {
  first = open_game()
  second = open_game()
  visit_street(second, 2)
  type_letters(first, "PEYBAR")
  type_letters(second, "WLEMRP")
  first.press("enter")
  second.press("enter")
  wait(8s)
  first.click("Next street")
  expect first.texts(css("#directory b")) == ["Orchard Row"]
  second.click(css("#directory"))
  expect second.is_visible("2 of 12 streets in bloom")
}

test "the game can be played when its save is damaged and there's no room for another" {
  tab = open_game()
  tab.store(:local, "progress", "compost")
  tab.reload()
  tab.set_storage_full(true)
  drive_with(tab, "PEYBAR")
  expect tab.count(css(".rosette")) == 1
  tab.click("Next street")
  expect tab.texts(css("#directory b")) == ["Potting Lane"]
}

test "the whole town can be won" {
  set_time_limit(120s)
  tab = open_game()
  for letters in "PEYBAR WLEMRP LPEHOR EIGARS NSLACBE ALEMNTS DOASYLE MAPENTU TRLADEAS PRILOOLI PYSORNPLE".words() {
    drive_with(tab, letters)
    tab.click("Next street")
  }

  drive_with(tab, "FRENTHPOOS")
  expect tab.has_text(role(:status), "Best in show!") and not tab.is_visible("Next street")
}
