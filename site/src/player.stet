// The player's moves, and what each does to the game, the drive, the highlight and the sound.
import ./address
import ./attempt { Adjustment }
import ./drive
import ./game
import ./highlight
import ./place { Place }
import ./sound

pub fn go_to(place: Place) {
  drive.stop()
  game.open(place)
  address.dismiss_bad_link()
  highlight.show_cursor()
}

pub fn adjust(adjustment: Adjustment) {
  game.adjust_drum(adjustment)
  highlight.show_cursor()
  if adjustment is :write(_) and not game.is_driving { sound.play(:click) }
}

pub fn take_clue(poster: Int) { game.save.take_clue(game.street.name, poster) }

pub fn pull_whistle() {
  if game.is_driving { return drive.hurry() }
  highlight.put_away()
  Window.scroll_into_view("scene")
  drive.start()
}
