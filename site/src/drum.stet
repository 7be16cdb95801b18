// The steamroller's drum, which is a ring of slots that each hold one letter or nothing.

pub type Letter = u8 where 'A' <= it <= 'Z'

// This stands for a missing letter, wherever a drum or a word is written as text.
pub const blank: u8 = '_'

pub type Drum { pub readonly slots: List<Letter?> }
  claim @slots.size > 0

pub fn Drum.empty(size: Size) -> Drum {
  require size > 0
  claim result.slots.size == size
  claim every letter in result.slots { letter is none }

  Drum { slots: List<Letter?>.filled(size, none) }
}

// Reads text such as "PE__AR". It may have come from storage, so anything that isn't a capital
// letter leaves its slot empty, and the text's length needn't match.
pub fn Drum.spelled(text: Str, size: Size) -> Drum {
  require size > 0
  claim result.slots.size == size

  Drum { slots: List.filled_by(size, slot => Letter.of(try text.bytes.get(slot))) }
}

pub fn Drum.set(edit self, slot: Int, letter: Letter?) {
  require 0 <= slot < @slots.size
  claim @slots.size == old @slots.size and @slots[slot] == letter
  claim every other in 0..@slots.size { other == slot or @slots[other] == (old @slots)[other] }

  @slots[slot] = letter
}

pub fn spell(letters: [Letter?]) -> Text {
  claim result.size == letters.size
  claim every index, letter in letters { result[index] == (letter else blank) }

  var text = ""
  for letter in letters { text.push(letter else blank) }
  text
}

// A drum that's saved as text comes back with every letter in its own slot.
pub proof fn reads_back(drum: Drum) {
  claim Drum.spelled(spell(drum.slots), drum.slots.size) == drum
}

// A letter as it's shown, where an empty slot shows nothing.
pub fn glyph(letter: Letter?) -> Text { letter.map(it => "{Char(it)}") else "" }
