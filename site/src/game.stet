// The game's state, and what the player can do to it.
import ./attempt { Adjustment, Attempt }
import ./town

// Speeds are in squares a second.
const trundle = 4.2
const full_steam = 18.0

pub var attempt = Attempt(town.streets[0], "")

// A slot shows its holes while the pointer is over it, or until the cursor next moves.
var hovered_slot: Size? = none

// The whistle puts the cursor's highlight away, to leave a clear view of what comes up.
var is_watching = false
var speed = trundle

pub live is_driving = @attempt.is_driving()
pub live ink = @attempt.ink()
pub live growth = @attempt.growth()
pub live is_in_bloom = @attempt.is_in_bloom()
pub live street = @attempt.street
pub live road = @street.road

// What each square would say if the steamroller set off now.
pub live impression = @road.roll(@attempt.drum)

pub live touched_slot: Size? = if @hovered_slot is none and not @is_watching {
  @attempt.chosen_slot()
} else {
  @hovered_slot
}

pub live reached_holes: List<Size> = if @touched_slot is some(slot) {
  @road.reach(slot)
} else {
  []
}

pub fn hover(slot: Size?) { @hovered_slot = slot }

pub fn adjust(adjustment: Adjustment) {
  @attempt.adjust(adjustment)
  @hovered_slot = none
  @is_watching = false
}

pub fn pull_whistle() {
  if @is_driving {
    @speed = full_steam
    return
  }

  @speed = trundle
  @hovered_slot = none
  @is_watching = true
  drive()
}

action drive() {
  restart if running

  @attempt.set_off()
  var last_frame = await Window.next_frame()
  while @is_driving {
    now = await Window.next_frame()

    // A hidden tab gets no frames, so a long gap counts as a short one.
    @attempt.advance(@speed * min(now - last_frame, 100.0) / 1000.0)
    last_frame = now
  }
}
