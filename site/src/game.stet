// The game's state, and what the player can do to it.
import ./attempt { Adjustment, Attempt }
import ./town

pub var attempt = Attempt(town.streets[0], "")

// A slot shows its holes while the pointer is over it, or until the cursor next moves.
var hovered_slot: Size? = none

pub live street = @attempt.street
pub live road = @street.road

// What each square would say if the steamroller set off now.
pub live impression = @road.roll(@attempt.drum)

pub live touched_slot: Size = @hovered_slot else @attempt.chosen_slot()
pub live reached_holes = @road.reach(@touched_slot)

pub fn hover(slot: Size?) { @hovered_slot = slot }

pub fn adjust(adjustment: Adjustment) {
  @attempt.adjust(adjustment)
  @hovered_slot = none
}
