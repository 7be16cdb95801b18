// Every one of the lanes is held to each rule. These tests look at the street that the game is
// given, and take its solutions from solver.tests and not from the game.
import codec
import sha256
import ./attempt { Attempt }
import ./drum { Drum }
import ./harvest { harvest }
import ./progress { Progress }
import ./solver { all_lanes, drawn, winning_drums, with_word, words_by_pattern }
import ./town
import ./words

// The words that a street's clues point to, found from the clues alone.
fn clued_words(street: Street, by_clue: Map<Text, Text>) -> List<Text> {
  street.posters.map(poster => copy by_clue.get(poster.clue) else panic("no word has that clue"))
}

fn words_by_clue() -> Map<Text, Text> {
  Map.of(stock.words, word => (stock.clue_for(word), copy word))
}

test "Stiff Lane 42 has its name, its squares and its clues" {
  street = street_of(Lane { grade: :stiff, number: 42 })
  expect street.name == "Stiff Lane 42" and drawn(street) == "_T_R___V_#_TIC_#_X__LO__S___P_L_U_"
  expect street.posters[0].clue == "The bird that brings babies"
}

test "every lane is solved by the stock words that its clues point to" {
  by_clue = words_by_clue()
  for street in all_lanes(each(Grade.all)) {
    answer = clued_words(street, by_clue)
    var letters = List.filled(street.road.drum_size, u8('_'))
    for number, poster in street.posters {
      letters =
        with_word(letters, drawn(street), poster.start, answer[number]) else panic("a clash")
    }

    drum = Drum.spelled(letters.utf8_lossy(), letters.size)
    expect street.words(drum) == answer and street.is_solved_by(drum)
  }
}

test "every lane has its grade's slots, posters and drain covers" {
  (grade, slots, posters, drains) = each(
    (Grade.gentle, 6, (4, 5), (0, 0)),
    (Grade.middling, 8, (5, 6), (1, 1)),
    (Grade.stiff, 10, (7, 7), (2, 3)),
  )
  expect lanes_of(grade).lines().size == 999
  for street in all_lanes(grade) {
    squares = drawn(street)
    expect street.road.drum_size == slots
    expect posters.0 <= street.posters.size <= posters.1
    expect drains.0 <= squares.bytes.count(square => square == '#') <= drains.1
    expect not squares.starts_with("#")
      and not squares.ends_with("#")
      and not squares.contains("##")
  }
}

test "in every lane, the posters have two or three holes, and the slots tie them together" {
  for street in all_lanes(each(Grade.all)) {
    var slots_of_posters = List<List<Int>>()
    for poster in street.posters {
      var slots = List<Int>()
      for position in poster.start..poster.end {
        if street.road.squares[position] is :hole { slots.push(position % street.road.drum_size) }
      }

      expect 2 <= slots.size <= 3 and slots.size < poster.end - poster.start
      slots_of_posters.push(slots)
    }

    // A poster is shorter than a turn of the drum, so it never has two of one slot's holes.
    reached =
      List.filled_by(street.road.drum_size, slot => slots_of_posters.count(it => it.has(slot)))
    expect not reached.has(0) and reached.count(holes => holes == 1) <= 2
    expect slots_of_posters.all(slots => slots.any(slot => reached[slot] > 1))
  }
}

test "no answer has a word twice, no two have the same words, and the first 50 vary" {
  by_clue = words_by_clue()
  var answers = Set<List<Text>>()
  for grade in Grade.all {
    var used = Set<Text>()
    for i, street in all_lanes(grade) {
      answer = clued_words(street, by_clue)
      expect Set.of(answer).size == answer.size
      answers.add(answer.sorted())
      for word in answer { used.add(word) }
      if i + 1 == 50 { expect used.size >= 150 }
    }
  }

  expect answers.size == 3 * 999
}

test "at least one drum wins each lane, and at most 20" {
  set_time_limit(180s)
  patterns = words_by_pattern()
  for street in all_lanes(each(Grade.all)) {
    drums = winning_drums(street, patterns)
    expect 1 <= drums.size <= 20
    expect drums.all(letters => street.is_solved_by(Drum.spelled(letters, letters.size)))
  }
}

// README.md gives these counts, which a new word in the list could raise.
test "the 41 drums that could win with a coarse word still win, and it gets no packet" {
  set_time_limit(180s)
  patterns = words_by_pattern()
  var winners = List<Text>()
  for street in town.streets + Grade.all.flat_map(grade => all_lanes(grade)) {
    for letters in winning_drums(street, patterns) {
      printed = street.words(Drum.spelled(letters, letters.size))
      if not printed.any(word => words.is_coarse(word)) { continue }
      attempt = Attempt(street, letters, printed)
      var progress = Progress()
      harvest(edit progress, attempt)
      expect attempt.is_in_bloom() and progress.visit(street.name).prize == :first
      expect attempt.has_coarse_weed()
      expect progress.album == printed.filter(word => not words.is_coarse(word))
      winners.push(street.name)
    }
  }

  expect winners.size == 41 and Set.of(winners).size == 30
  expect not town.streets.any(street => winners.has(street.name))
}

// Players have saves and links that depend on these lanes. If this fails, put the lanes back.
test "no lane's posters, drain covers or answer have changed" {
  (grade, digest) = each(
    (Grade.gentle, "6b903090698ad73d"),
    (Grade.middling, "3e17af624a233685"),
    (Grade.stiff, "cce19a7d82b4e847"),
  )
  by_clue = words_by_clue()
  lanes =
    all_lanes(grade).map(street => "{drawn(street)} {clued_words(street, by_clue).join(" ")}\n")
  expect codec.hex(sha256.sha256(lanes.join("")))[..16] == digest
}
