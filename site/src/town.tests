import ./drum { Drum }
import ./plans { plans }

// Each street's drum, and the everyday words that its clues point to.
const solutions: List<(Text, Text)> = [
  ("PEYBAR", "PEAS POPPY BASIL PEAR"),
  ("WLEMRP", "WORM APPLE GROW LEMON"),
  ("LPEHOR", "LEEK GRAPE HOLLY THORN PEAR"),
  ("EIGARS", "SUGAR TWIG ROSE PEAR SOIL VASE"),
  ("NSLACBE", "LILAC BENCH ACORN SLUG BEAN"),
  ("ALEMNTS", "STEM NEST LEMON SALAD STRAW MINT"),
  ("DOASYLE", "TOAD YARD APPLE DAISY LEMON"),
  ("MAPENTU", "MELON TULIP PLUM SCENT GRAPE"),
  ("TRLADEAS", "BREAD WASP PLATE STALK PEAR TRAY"),
  ("PRILOOLI", "PRIZE LILY GLOVE SPRIG OLIVE BLOOM"),
  ("PYSORNPLE", "POSY MAPLE ACORN POPPY BARN LILY SOW"),
  ("FRENTHPOOS", "FROG SPOON SCENT PEAS FROST GOOSE BENCH"),
]

test "every street can be solved with everyday words" {
  expect solutions.size == streets.size
  for number, street in streets {
    (letters, words) = solutions[number]
    drum = Drum.spelled(letters, street.road.drum_size)
    expect street.words(drum).join(" ") == words
    expect street.is_solved_by(drum)
  }
}

test "no street is solved with any one of its slots left empty" {
  for number, street in streets {
    for slot in 0..street.road.drum_size {
      var drum = Drum.spelled(solutions[number].0, street.road.drum_size)
      drum.set(slot, none)
      expect not street.is_solved_by(drum)
    }
  }
}

test "the P of PEAS lands again in the middle of the next word" {
  expect streets[0].words(Drum.spelled("P", 6)) == ["P_AS", "POPP_", "__SIL", "PE__"]
}

test "other words from the list count, and one bad word is enough to fail" {
  expect streets[0].words(Drum.spelled("PEYBAT", 6)).last() == "PEAT"
  expect streets[0].is_solved_by(Drum.spelled("PEYBAT", 6))
  expect not streets[0].is_solved_by(Drum.spelled(each("PEYBAX", "PXYBAR", "PEYBA_"), 6))
}

test "every slot is needed, and every poster has a hole and a letter" {
  street = streets[each(0..streets.size)]
  for slot in 0..street.road.drum_size { expect not street.road.reach(slot).is_empty() }
  for poster in street.posters {
    squares = street.road.squares[poster.start..poster.end]
    expect 0 < squares.count(square => square is :hole) < squares.size
  }
}

test "the drum starts with six slots and grows, and the drain covers come later" {
  expect streets.map(street => Int(street.road.drum_size)) == [6, 6, 6, 6, 7, 7, 7, 7, 8, 8, 9, 10]
  expect streets.map(street => street.drain_count()) == [0, 0, 0, 0, 0, 0, 1, 1, 1, 2, 2, 3]
}

// Progress is saved under each street's name.
expect Set.of(streets.map(street => copy street.name)).size == streets.size

// The page's tests go by the plans, so they would miss a street that had none.
expect plans.size == streets.size
