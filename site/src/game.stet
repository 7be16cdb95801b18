// The game's state, and what the player can do to it.
import ./address
import ./attempt { Adjustment, Attempt }
import ./drum { spell }
import ./place { Place }
import ./save { saved_progress }
import ./sound

// Speeds are in squares a second.
const trundle = 4.2
const full_steam = 18.0

pub live save = saved_progress(on.outside_change: catch_up())
pub live progress = @save.progress

pub var place: Place = if address.linked_lane() is some(lane) {
  :country(lane)
} else {
  Place.named(@progress.street)
}

pub var attempt = resume(@place)

// A slot shows its holes once the pointer moves over it, until that leaves or the cursor moves. One
// that only scrolls or turns under a resting pointer doesn't count.
var hovered_slot: Size? = none

// The whistle puts the cursor's highlight away, to leave a clear view of what comes up.
var is_watching = false
var speed = trundle

pub live is_driving = @attempt.is_driving()
pub live ink = @attempt.ink()
pub live growth = @attempt.growth()
pub live is_in_bloom = @attempt.is_in_bloom()
pub live street = @attempt.street
pub live road = @street.road

// What each square would say if the steamroller set off now.
pub live impression = @road.roll(@attempt.drum)

pub live touched_slot: Size? = if @hovered_slot is none and not @is_watching {
  @attempt.chosen_slot()
} else {
  @hovered_slot
}

pub live reached_holes: List<Size> = if @touched_slot is some(slot) {
  @road.reach(slot)
} else {
  []
}

// After a drive this is none, so that the view rests on the last plants to come up.
pub live point_of_interest: F64? = if @is_driving {
  @attempt.position()
} else if @is_watching {
  none
} else {
  match @attempt.cursor {
    :hole(position) => F64(position)
    :slot(slot) => @road.reach(slot).first().map(position => F64(position))
  }
}

pub live clues = @progress.visit(@street.name).clues
pub live prize = @progress.visit(@street.name).prize

// Whatever the player has seen come up is theirs, however it came to be there.
tested claim every growth in @growth {
  if growth is :plant(word) { @progress.album.has(word) }
}

tested claim if @is_in_bloom or @growth.all(growth => growth is :plant(_)) { @prize is not none }

task keep_growth {
  restart on @growth

  @save.keep_growth(@attempt)
}

task arrive {
  if address.linked_lane() is not none { @save.move_to(@street.name) }
  address.show(@place)
}

fn resume(place: Place) -> Attempt {
  puzzle = place.street()
  visit = @progress.visit(puzzle.name)
  Attempt(puzzle, visit.letters, visit.printed)
}

// Another tab may have played in this street. A tab that was asleep isn't told, so this also comes
// before each use of the drum.
fn catch_up() {
  @save.read_again()
  visit = @progress.visit(@street.name)
  @attempt.restore(visit.letters, visit.printed)
}

pub fn go_to(place: Place) {
  drive.stop()
  @place = place
  @attempt = resume(place)
  address.dismiss_bad_link()
  show_cursor()
  @save.move_to(@street.name)
  address.show(place)
}

pub fn hover(slot: Size?) { @hovered_slot = slot }

pub fn adjust(adjustment: Adjustment) {
  catch_up()
  before = spell(@attempt.drum.slots)
  @attempt.adjust(adjustment)
  show_cursor()
  letters = spell(@attempt.drum.slots)
  if letters != before { @save.keep_letters(@street.name, letters) }
  if adjustment is :write(_) and not @is_driving { sound.play(:click) }
}

fn show_cursor() {
  @hovered_slot = none
  @is_watching = false
}

pub fn take_clue(poster: Int) { @save.take_clue(@street.name, poster) }

pub fn pull_whistle() {
  if @is_driving {
    @speed = full_steam
    return
  }

  catch_up()
  @speed = trundle
  @hovered_slot = none
  @is_watching = true
  Window.scroll_into_view("scene")
  drive()
}

action drive() {
  restart if running

  sound.play(:whistle)
  @attempt.set_off()
  var last_frame = await Window.next_frame()
  while @is_driving {
    now = await Window.next_frame()

    // A hidden tab gets no frames, so a long gap counts as a short one.
    advance(@speed * min(now - last_frame, 100.0) / 1000.0)
    last_frame = now
  }

  if @is_in_bloom { sound.play(:fanfare) }
  catch_up()
}

// Moves the steamroller, and makes the noise of whatever it meets or raises.
fn advance(squares: F64) {
  square_before = @attempt.square_underneath()
  growth_before = copy @growth
  @attempt.advance(squares)

  if @attempt.square_underneath() is some(square) and square != square_before {
    sound.play(match @road.squares[square] {
      :printed(_) => :chuff
      :hole => :stamp
      :drain => :clank
    })
  }

  for poster, growth in copy @growth {
    if growth != growth_before[poster] {
      sound.play(if growth is :plant(_) { :chime(poster) } else { :raspberry })
    }
  }
}
