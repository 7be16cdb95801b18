// A go at one street, with the drum as the player has set it.
import ./cursor { Cursor }
import ./drum { Drum, Letter }
import ./street { Street }

pub type Attempt {
  pub readonly street: Street,
  pub readonly drum: Drum,
  pub readonly cursor: Cursor = :slot(0),
  has_just_typed: Bool = false,
}
  claim @drum.slots.size == @street.road.drum_size

pub fn Attempt.new(street: Street, letters: Str) -> Attempt {
  Attempt { street, drum: Drum.spelled(letters, street.road.drum_size) }
}

pub fn Attempt.chosen_slot(self) -> Size { @cursor.slot_on(@street.road) }

pub fn Attempt.choose(edit self, cursor: Cursor) {
  @cursor = cursor
  @has_just_typed = false
}

pub fn Attempt.step(edit self, steps: Int) { @choose(@cursor.moved(@street.road, steps)) }

pub fn Attempt.write(edit self, letter: Letter) {
  @drum.set(@chosen_slot(), letter)
  @step(1)
  @has_just_typed = true
}

// Takes out the letter that was just typed, or else the chosen one, or else the one before that.
pub fn Attempt.erase(edit self) {
  if @has_just_typed or @drum.slots[@chosen_slot()] is none { @step(-1) }
  @drum.set(@chosen_slot(), none)
}

pub fn Attempt.empty_drum(edit self) {
  @drum = Drum.empty(@street.road.drum_size)
  @choose(:slot(0))
}
