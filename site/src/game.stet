// The street or lane that's open, and the player's attempt at it, kept in step with the save. The
// views read this, and make their moves through player.stet.
import ./address
import ./attempt { Adjustment, Attempt }
import ./drum { spell }
import ./place { Place }
import ./save { saved_progress }

pub live save = saved_progress(on.outside_change: catch_up())
pub live progress = @save.progress

// Where the player is

pub var place: Place = if address.linked_lane() is some(lane) {
  :country(lane)
} else {
  Place.named(@progress.street)
}

pub var attempt = resume(@place)

pub live street = @attempt.street
pub live road = @street.road
pub live clues = @progress.visit(@street.name).clues
pub live prize = @progress.visit(@street.name).prize

task arrive {
  if address.linked_lane() is not none { @save.move_to(@street.name) }
  address.show(@place)
}

pub fn open(place: Place) {
  @place = place
  @attempt = resume(place)
  @save.move_to(@street.name)
  address.show(place)
}

fn resume(place: Place) -> Attempt {
  puzzle = place.street()
  visit = @progress.visit(puzzle.name)
  Attempt(puzzle, visit.letters, visit.printed)
}

// The drum

// What each square would say if the steamroller set off now.
pub live impression = @road.roll(@attempt.drum)

// Another tab may have played in this street. A tab that was asleep isn't told, so this also comes
// before each use of the drum.
pub fn catch_up() {
  @save.read_again()
  visit = @progress.visit(@street.name)
  @attempt.restore(visit.letters, visit.printed)
}

pub fn adjust_drum(adjustment: Adjustment) {
  catch_up()
  before = spell(@attempt.drum.slots)
  @attempt.adjust(adjustment)
  letters = spell(@attempt.drum.slots)
  if letters != before { @save.keep_letters(@street.name, letters) }
}

// What a drive prints and raises

pub live is_driving = @attempt.is_driving()
pub live ink = @attempt.ink()
pub live growth = @attempt.growth()
pub live is_in_bloom = @attempt.is_in_bloom()

pub fn set_off() {
  catch_up()
  @attempt.set_off()
}

pub fn advance(squares: F64) { @attempt.advance(squares) }

task keep_growth {
  restart on @growth

  @save.keep_growth(@attempt)
}

// Whatever the player has seen come up is theirs, however it came to be there.
tested claim every growth in @growth {
  if growth is :plant(word) { @progress.album.has(word) }
}

tested claim if @is_in_bloom or @growth.all(growth => growth is :plant(_)) { @prize is not none }
