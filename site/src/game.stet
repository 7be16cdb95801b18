// The game's state, and what the player can do to it.
import ./attempt { Attempt }
import ./cursor { Cursor }
import ./drum { Letter }
import ./town

pub var attempt = Attempt(town.streets[0], "")

pub live street = @attempt.street
pub live road = @street.road

// What each square would say if the steamroller set off now.
pub live impression = @road.roll(@attempt.drum)

pub fn choose(cursor: Cursor) { @attempt.choose(cursor) }

pub fn step(steps: Int) { @attempt.step(steps) }

pub fn write(letter: Letter) { @attempt.write(letter) }

pub fn erase() { @attempt.erase() }

pub fn empty_drum() { @attempt.empty_drum() }
