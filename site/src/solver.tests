// The tests' own way of finding drums. It reads a street's squares and words.txt, and works out
// slots and solutions for itself, so that one slip can't change both it and the game.
import ./country { street_of }
import ./drum { Drum }
import ./lane { Grade, Lane }
import ./street { Street }

const word_list: Str = embed "words.txt"

pub fn all_lanes(grade: Grade) -> List<Street> {
  List.filled_by(999, i => street_of(Lane { grade, number: i + 1 }))
}

// A street's squares as text, with _ for a hole and # for a drain cover.
pub fn drawn(street: Street) -> Text {
  street.road.squares
    .map(square => match square {
      :printed(letter) => "{Char(letter)}"
      :hole => "_"
      :drain => "#"
    })
    .join("")
}

// The drum with this word's missing letters set in it, or none if a slot has another letter.
pub fn with_word(letters: [u8], squares: Str, start: Int, word: Str) -> List<u8>? {
  var set: List<u8> = letters
  for at, letter in word.bytes {
    if squares[start + at] != '_' { continue }
    slot = (start + at) % letters.size
    if set[slot] != '_' and set[slot] != letter { return none }
    set[slot] = letter
  }

  set
}

// A drum that prints this word somewhere in the street, with its other slots empty.
pub fn drum_for(street: Street, word: Str) -> Text? {
  squares = drawn(street)
  empty = List.filled(street.road.drum_size, u8('_'))
  for poster in street.posters {
    if poster.end - poster.start != word.size { continue }
    letters = (with_word(empty, squares, poster.start, word) else continue).utf8_lossy()
    if street.words(Drum.spelled(letters, letters.size)).has(word) { return letters }
  }

  none
}

// Every listed word, under each way of writing it with holes, such as "P_A_".
pub fn words_by_pattern() -> Map<Text, List<Text>> {
  var patterns = Map<Text, List<Text>>()
  for word in word_list.words() {
    for holes in 0..1 << word.size {
      var pattern = ""
      for at, letter in word.bytes {
        pattern.push_char(if (holes >> at) & 1 == 1 { '_' } else { Char(letter) })
      }

      patterns.get_or_insert(pattern, []).push(word)
    }
  }

  patterns
}

pub fn winning_drums(street: Street, patterns: Map<Text, List<Text>>) -> List<Text> {
  squares = drawn(street)
  var drums: List<List<u8>> = [List.filled(street.road.drum_size, u8('_'))]
  for poster in street.posters {
    drums = drums.flat_map(letters => {
      var pattern = ""
      for position in poster.start..poster.end {
        pattern.push_char(
          Char(
            if squares[position] == '_' {
              letters[position % letters.size]
            } else {
              squares[position]
            }
          )
        )
      }

      fitting = patterns.get(pattern) else return []
      fitting.filter_map(word => with_word(letters, squares, poster.start, word))
    })
  }

  drums.map(letters => letters.utf8_lossy())
}
