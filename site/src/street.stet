// One puzzle: a road, and the posters that lie end to end along it.
import ./drum { Drum, Letter, spell }
import ./road { Road, Square }
import ./words

// A poster covers the road's squares from `start` up to `end`.
pub data Poster { start: Size, end: Size, clue: Text } where start < end

pub type Street {
  pub readonly name: Text,
  pub readonly road: Road,
  pub readonly posters: List<Poster>,
}
  // The posters are on the road, in order, and no two share a square.
  claim every poster in @posters { poster.end <= @road.squares.size }
  claim every later in 0..@posters.size {
    every earlier in 0..later { @posters[earlier].end <= @posters[later].start }
  }
  // They take in every hole and printed letter and nothing else, so only drain covers part them.
  claim every position, square in @road.squares {
    (square is not :drain) == any poster in @posters { poster.start <= position < poster.end }
  }

// A street is written as its solution, with a small letter wherever there's to be a hole.
pub type Piece = poster(word: Str, clue: Str) | drain

// The streets are constants, so a panic here stops the build, and no player meets such a street.
pub fn Street.new(name: Str, answer: Str, pieces: [Piece]) -> Street {
  var squares = List<Square>(), posters = List<Poster>()
  for piece in pieces {
    match piece {
      :drain => squares.push(:drain)
      :poster(word, clue) => {
        posters.push(Poster { start: squares.size, end: squares.size + word.size, clue })
        squares.append(word.bytes.map(square_for))
      }
    }
  }

  street = Street { name, road: Road { squares, drum_size: answer.size }, posters }
  if not street.is_solved_by(Drum.spelled(answer, answer.size)) {
    panic("a street isn't solved by its own answer")
  }

  street
}

fn square_for(character: u8) -> Square {
  if Letter.of(character) is some(letter) { :printed(letter) } else { :hole }
}

// What each poster says once this drum has been over it.
pub fn Street.words(self, drum: Drum) -> List<Text> {
  require drum.slots.size == @road.drum_size
  claim never panics

  // A poster's word is exactly the letters on its own squares, with a blank for an empty slot.
  claim result.size == @posters.size
  claim every number, poster in @posters {
    result[number].size == poster.end - poster.start
      and every position in poster.start..poster.end {
        character = result[number][position - poster.start]
        match @road.squares[position] {
          :printed(letter) => character == letter
          :hole => character == (drum.slots[position % drum.slots.size] else '_')
          :drain => false
        }
      }
  }

  impression = @road.roll(drum)
  @posters.map(poster => spell(impression[poster.start..poster.end]))
}

// A drum solves a street if all its words would be listed, whether or not it has printed them. A
// street doesn't keep its answer, so it can't prefer those words to any others in the list.
pub fn Street.is_solved_by(self, drum: Drum) -> Bool {
  require drum.slots.size == @road.drum_size
  claim result == every word in @words(drum) { words.is_listed(word) }
  claim never panics

  @words(drum).all(word => words.is_listed(word))
}

pub fn Street.drain_count(self) -> Int { @road.squares.count(square => square is :drain) }

// No word is spoiled without warning: a new letter in a slot changes the word on every poster that
// has one of the slot's lit holes, and on no other.
pub proof fn lit_posters_change(street: Street, before: Drum, after: Drum, slot: Size) {
  require before.slots.size == street.road.drum_size and after.slots.size == street.road.drum_size
  require every other in 0..street.road.drum_size {
    (before.slots[other] != after.slots[other]) == (other == slot)
  }

  claim every number, poster in street.posters {
    (street.words(before)[number] != street.words(after)[number])
      == any position in poster.start..poster.end { street.road.reach(slot).has(position) }
  }
}
