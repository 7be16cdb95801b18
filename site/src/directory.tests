import test_tabs { css, wait }
import ./helpers {
  SavedVisit, clues_read, drive_with, drum_letters, expect_plants, nameplate, notice, open_game,
  packets, rosettes, save_with, tally, type_letters, visit_street, visits_to,
}

with test_tabs

test "a street that's won gets a rosette, and leads on to the next" {
  tab = open_game()
  drive_with(tab, "PEYBAX")
  expect not tab.is_visible("Next street") and rosettes(tab).is_empty()
  drive_with(tab, "PEYBAR")
  expect rosettes(tab) == ["1st"]
  tab.click("Next street")
  expect nameplate(tab) == "Potting Lane" and drum_letters(tab) == "______"
  tab.click(css("#directory"))
  expect tab.is_visible("1 of 12 streets in bloom")
  expect rosettes(tab) == ["1st"] and rosettes(tab, within: "#street-0") == ["1st"]
  expect tab.texts(css("#street-11 small")) == ["10 letters, 3 drain covers"]
}

test "each clue stays with its poster, even after a reload, and lowers the prize" {
  (taken, prize) = each((0, "1st"), (1, "2nd"), (2, "2nd"), (3, "3rd"))
  tab = open_game()
  for poster in 2..2 + taken { tab.click("Clue for poster {poster}") }
  tab.reload()
  clues: List<Text> = ["Red flower of the cornfield", "The herb in pesto", "The partridge's tree"]
  expect clues_read(tab) == clues[..taken]
  drive_with(tab, "PEYBAR")
  expect rosettes(tab) == [prize]
  tab.click("Next street")
  expect clues_read(tab).is_empty()
}

test "a rosette outlasts any clues and weeds that come after it" {
  tab = open_game()
  drive_with(tab, "PEYBAR")
  tab.click("Clue for poster 1")
  drive_with(tab, "XXXXXX")
  drive_with(tab, "PEYBAT")
  expect rosettes(tab) == ["1st"]
}

test "leaving in the middle of a drive wins neither street" {
  tab = open_game()
  type_letters(tab, "PEYBAR")
  tab.press("enter")
  wait(2s)
  visit_street(tab, 2)
  wait(8s)
  expect tab.count(css(".inked")) == 0
  visit_street(tab, 1)
  expect tab.count(css(".inked")) == 0
  tab.click(css("#directory"))
  expect tab.is_visible("0 of 12 streets in bloom")
}

test "a street is won once its last plant is up, without waiting for the steamroller to park" {
  set_time_limit(60s)
  tab = open_game()
  type_letters(tab, "PEYBAR")
  tab.press("enter")
  wait(5s)
  expect tab.count(css(".plant")) == 4 and tab.is_visible("Full steam!")
  if each(true, false) { tab.reload() } else { visit_street(tab, 1) }
  expect rosettes(tab) == ["1st"] and tally(tab) == "4"
}

test "a weed whose word has since joined the list earns its packet and the street's rosette" {
  tab = open_game()
  visit = SavedVisit { letters: "PEYBAR", printed: ["PEAS", "POPPY", "BASIL", "PEAR"] }
  save = save_with(visits: visits_to(["High Street"], visit), album: ["PEAS", "POPPY", "BASIL"])
  tab.store(:local, "progress", save, is_heard: false)
  tab.reload()
  expect notice(tab).contains("High Street is in full bloom!")
  expect rosettes(tab) == ["1st"] and tally(tab) == "4"
}

test "the whole town can be won" {
  set_time_limit(480s)
  tab = open_game()
  for letters in "PEYBAR WLEMRP LPEHOR EIGARS NSLACBE ALEMNTS DOASYLE MAPENTU TRLADEAS PRILOOLI PYSORNPLE".words() {
    drive_with(tab, letters)
    tab.click("Next street")
  }

  drive_with(tab, "FRENTHPOOS")
  expect notice(tab).contains("Best in show!") and not tab.is_visible("Next street")
}

// For each street, a drum that isn't the one that its clues point to, and the words that it prints.
const other_solutions: List<(Text, Text)> = [
  ("PEYBAS", "PEAS POPPY BASIL PEAS"),
  ("FLEMOM", "FORM AMPLE GOOF LEMON"),
  ("LDEHOR", "LEEK GRADE HOLLY THORN DEAR"),
  ("SIGART", "SUGAR TWIG ROTS PEAR TOIL VATS"),
  ("NPLACWE", "LILAC WENCH ACORN PLUG WEAN"),
  ("ALEMTTS", "STEM TEST LEMON SALAD STRAW MITT"),
  ("NOAVELE", "TOAD EARN APPLE NAIVE LEMON"),
  ("MIPENTU", "MELON TULIP PLUM SCENT GRIPE"),
  ("PLRATEAS", "BLEAT WASP PRATE SPARK PEAR PLAY"),
  ("CRAROOLI", "CRAZE LILY GROVE SCRAG OLIVE BROOM"),
  ("PYNORNSON", "PONY MASON ACORN SOPPY BARN OILY NOW"),
  ("CLENEHPOOS", "CLOG SPOON SCENE PEAS CLOSE GOOSE BENCH"),
]

test "every street can be won with words other than its own answer" {
  set_time_limit(180s)
  tab = open_game()
  var grown = Set<Text>()
  for number, (letters, printed) in other_solutions {
    if number > 0 { tab.click("Next street") }
    drive_with(tab, letters)
    for word in printed.words() { grown.add(word) }
    expect_plants(tab, printed)
    expect rosettes(tab) == ["1st"]
    expect tally(tab) == "{grown.size}"
  }

  tab.reload()
  expect notice(tab).contains("Best in show!")
}

test "one weed on the last street's last poster wins nothing, and stays out of the album" {
  set_time_limit(60s)
  tab = open_game()
  visit_street(tab, 12)
  drive_with(tab, "CLALEHPOOS")
  expect notice(tab).contains("The word list has no BALCH.")
  expect tab.count(css("#scene .plant")) == 6 and tab.count(css(".weed")) == 1
  expect packets(tab) == "GOOSE CLOSE PEAS SCALE SPOON CLOG"
  tab.click(css("#directory"))
  expect tab.is_visible("0 of 12 streets in bloom")
}

test "each street's rosette goes by its own clues" {
  set_time_limit(60s)
  tab = open_game()
  for poster in 1..=3 { tab.click("Clue for poster {poster}") }
  visit_street(tab, 10)
  tab.click("Clue for poster 5")
  expect clues_read(tab) == ["Its branch means peace"]
  drive_with(tab, "PRIROOLI")
  expect rosettes(tab) == ["2nd"]
  visit_street(tab, 1)
  drive_with(tab, "PEYBAL")
  tab.reload()
  tab.click(css("#directory"))
  expect rosettes(tab, within: "dialog") == ["3rd", "2nd"]
  expect rosettes(tab, within: "#street-9") == ["2nd"]
}
