// A drive, which moves the steamroller on at each frame, with its noises.
import ./game
import ./sound

// Speeds are in squares a second.
const trundle = 4.2
const full_steam = 18.0

var speed = trundle

pub fn hurry() { @speed = full_steam }

pub fn stop() { start.stop() }

pub action start() {
  restart if running

  @speed = trundle
  game.set_off()
  sound.play(:whistle)
  var last_frame = await Window.next_frame()
  while game.is_driving {
    now = await Window.next_frame()

    // A hidden tab gets no frames, so a long gap counts as a short one.
    advance(@speed * min(now - last_frame, 100.0) / 1000.0)
    last_frame = now
  }

  if game.is_in_bloom { sound.play(:fanfare) }
  game.catch_up()
}

// Moves the steamroller, and makes the noise of whatever it meets or raises.
fn advance(squares: F64) {
  square_before = game.attempt.square_underneath()
  growth_before = copy game.growth
  game.advance(squares)

  if game.attempt.square_underneath() is some(square) and square != square_before {
    sound.play(match game.road.squares[square] {
      :printed(_) => :chuff
      :hole => :stamp
      :drain => :clank
    })
  }

  for poster, growth in copy game.growth {
    if growth != growth_before[poster] {
      sound.play(if growth is :plant(_) { :chime(poster) } else { :raspberry })
    }
  }
}
