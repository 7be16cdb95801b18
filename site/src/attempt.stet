// A go at one street, with the drum as the player has set it.
import ./cursor { Cursor }
import ./drum { Drum, Letter }
import ./street { Street }

pub type Adjustment = choose(Cursor) | step(Int) | write(Letter) | erase | empty

pub type Attempt {
  pub readonly street: Street,
  pub readonly drum: Drum,
  pub readonly cursor: Cursor = :slot(0),
  has_just_typed: Bool = false,
}
  claim @drum.slots.size == @street.road.drum_size

pub fn Attempt.new(street: Street, letters: Str) -> Attempt {
  Attempt { street, drum: Drum.spelled(letters, street.road.drum_size) }
}

pub fn Attempt.chosen_slot(self) -> Size { @cursor.slot_on(@street.road) }

pub fn Attempt.adjust(edit self, adjustment: Adjustment) {
  match adjustment {
    :choose(cursor) => @cursor = cursor
    :step(steps) => @step(steps)
    :write(letter) => {
      @drum.set(@chosen_slot(), letter)
      @step(1)
    }
    :erase => {
      // This takes out the letter that was just typed, or else the chosen one, or the one before.
      if @has_just_typed or @drum.slots[@chosen_slot()] is none { @step(-1) }
      @drum.set(@chosen_slot(), none)
    }
    :empty => {
      @drum = Drum.empty(@street.road.drum_size)
      @cursor = :slot(0)
    }
  }

  @has_just_typed = adjustment is :write(_)
}

fn Attempt.step(edit self, steps: Int) { @cursor = @cursor.moved(@street.road, steps) }
