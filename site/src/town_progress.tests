// Winning the town, a street at a time.
import test_tabs
import ./helpers { drive_with, expect_plants, notice, open_game, rosettes, tally }

with test_tabs

test "the next street passes over those that are won, and comes round to the first that isn't" {
  var progress = Progress()
  for name in ["High Street", "Orchard Row", "The Grand Avenue"] {
    progress.record_drive(name, [], true)
  }

  progress.record_drive("Gentle Lane 1", [], true)
  expect won_count(progress) == 3
  expect [0, 1, 10, 11].map(here => next_to_win(progress, here)) == [1, 3, 1, 1]
}

test "the whole town can be won" {
  set_time_limit(480s)
  tab = open_game()
  for letters in "PEYBAR WLEMRP LPEHOR EIGARS NSLACBE ALEMNTS DOASYLE MAPENTU TRLADEAS PRILOOLI PYSORNPLE".words() {
    drive_with(tab, letters)
    tab.click("Next street")
  }

  drive_with(tab, "FRENTHPOOS")
  expect notice(tab).contains("Best in show!") and not tab.is_visible("Next street")
}

// For each street, a drum that isn't the one that its clues point to, and the words that it prints.
const other_solutions: List<(Text, Text)> = [
  ("PEYBAS", "PEAS POPPY BASIL PEAS"),
  ("FLEMOM", "FORM AMPLE GOOF LEMON"),
  ("LDEHOR", "LEEK GRADE HOLLY THORN DEAR"),
  ("SIGART", "SUGAR TWIG ROTS PEAR TOIL VATS"),
  ("NPLACWE", "LILAC WENCH ACORN PLUG WEAN"),
  ("ALEMTTS", "STEM TEST LEMON SALAD STRAW MITT"),
  ("NOAVELE", "TOAD EARN APPLE NAIVE LEMON"),
  ("MIPENTU", "MELON TULIP PLUM SCENT GRIPE"),
  ("PLRATEAS", "BLEAT WASP PRATE SPARK PEAR PLAY"),
  ("CRAROOLI", "CRAZE LILY GROVE SCRAG OLIVE BROOM"),
  ("PYNORNSON", "PONY MASON ACORN SOPPY BARN OILY NOW"),
  ("CLENEHPOOS", "CLOG SPOON SCENE PEAS CLOSE GOOSE BENCH"),
]

test "every street can be won with words other than its own answer" {
  set_time_limit(180s)
  tab = open_game()
  var grown = Set<Text>()
  for number, (letters, printed) in other_solutions {
    if number > 0 { tab.click("Next street") }
    drive_with(tab, letters)
    for word in printed.words() { grown.add(word) }
    expect_plants(tab, printed)
    expect rosettes(tab) == ["1st"]
    expect tally(tab) == "{grown.size}"
  }

  tab.reload()
  expect notice(tab).contains("Best in show!")
}
