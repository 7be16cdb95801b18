// Which slot and holes are lit, and which part of the street the picture should keep in sight.
import ./game

// A slot shows its holes once the pointer moves over it, until that leaves or the cursor moves. One
// that only scrolls or turns under a resting pointer doesn't count.
var hovered_slot: Size? = none

// The whistle puts the cursor's highlight away, to leave a clear view of what comes up.
var is_watching = false

pub live lit_slot: Size? = if @hovered_slot is none and not @is_watching {
  game.attempt.chosen_slot()
} else {
  @hovered_slot
}

pub live lit_holes: List<Size> = if @lit_slot is some(slot) { game.road.reach(slot) } else { [] }

// After a drive this is none, so that the view rests on the last plants to come up.
pub live point_of_interest: F64? = if game.is_driving {
  game.attempt.position()
} else if @is_watching {
  none
} else {
  match game.attempt.cursor {
    :hole(position) => F64(position)
    :slot(slot) => game.road.reach(slot).first().map(position => F64(position))
  }
}

pub fn hover(slot: Size?) { @hovered_slot = slot }

pub fn show_cursor() {
  @hovered_slot = none
  @is_watching = false
}

pub fn put_away() {
  @hovered_slot = none
  @is_watching = true
}
