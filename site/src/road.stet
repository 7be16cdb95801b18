// Where the letters land. A road is a line of squares, each as long as one notch of the drum.
import ./drum { Drum, Letter }

// A drain cover takes up a notch and has no paper on it, which is how it skips the drum forward.
pub type Square = printed(Letter) | hole | drain

pub data Road { squares: List<Square>, drum_size: Size } where drum_size > 0

// The slot that's underneath when the drum is over this square.
pub fn Road.slot_at(self, position: Size) -> Size {
  claim result < @drum_size

  position % @drum_size
}

// Drives the drum down the road a notch at a time, and returns what each square then says.
pub fn Road.roll(self, drum: Drum) -> List<Letter?> {
  require drum.slots.size == @drum_size
  claim result.size == @squares.size
  claim every position, square in @squares {
    result[position] == match square {
      :printed(letter) => some(letter)
      :hole => drum.slots[position % @drum_size]
      :drain => none
    }
  }

  var impression = List<Letter?>(), underneath = 0
  for position, square in @squares {
    invariant underneath == position % @drum_size

    impression.push(match square {
      :printed(letter) => some(letter)
      :hole => drum.slots[underneath]
      :drain => none
    })

    underneath = if underneath + 1 == @drum_size { 0 } else { underneath + 1 }
  }

  impression
}

pub fn Road.holes(self) -> List<Size> {
  var holes = List<Size>()
  for position, square in @squares {
    if square is :hole { holes.push(position) }
  }

  holes
}

// The position of every hole that this slot prints in.
pub fn Road.reach(self, slot: Int) -> List<Size> {
  claim every position in result { position < @squares.size }
  claim every position, square in @squares {
    result.has(position) == (square is :hole and position % @drum_size == slot)
  }

  @holes().filter(position => @slot_at(position) == slot)
}

// The player is never misled: a new letter in a slot changes every square that the slot is said to
// reach, and no other.
pub proof fn reach_is_honest(road: Road, before: Drum, after: Drum, slot: Size) {
  require before.slots.size == road.drum_size and after.slots.size == road.drum_size
  require every other in 0..road.drum_size {
    (before.slots[other] != after.slots[other]) == (other == slot)
  }

  claim every position in 0..road.squares.size {
    (road.roll(before)[position] != road.roll(after)[position]) == road.reach(slot).has(position)
  }
}

// Holes that are a full turn apart always get the same letter.
pub proof fn letters_come_round_again(road: Road, drum: Drum, position: Size) {
  require drum.slots.size == road.drum_size and position + road.drum_size < road.squares.size
  require road.squares[position] is :hole and road.squares[position + road.drum_size] is :hole
  claim road.roll(drum)[position] == road.roll(drum)[position + road.drum_size]
}
