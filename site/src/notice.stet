// A line that says how things stand, and what to do next.
import ./directory
import ./game

pub view Notice() {
  <div class="notice">
    <p role="status">{message()}</p>
    if game.is_in_bloom { <WayOn/> }
  </div>
}

view WayOn() {
  live is_in_town = game.place is :town(_)

  if game.next_place() is some(next) {
    <button class="primary" on.click={game.go_to(next)}>
      if @is_in_town { "Next street" } else { "Next lane" }
    </button>
  } else if @is_in_town {
    <button class="primary" on.click={directory.show_lanes()}>"To the lanes"</button>
  }
}

fn message() -> Text {
  if game.is_driving { return "Stand well back, please." }
  if game.is_in_bloom and game.next_place() is none {
    return match game.place {
      :town(_) =>
        "Best in show! The whole town is in bloom, and most streets have other words to grow."
      :country(lane) =>
        "{verdict()} There's no next lane, since you've won every {lane.grade.title} one."
    }
  }

  if game.is_in_bloom { return verdict() }

  is_drum_full = game.attempt.drum.slots.all(letter => letter is not none)
  match (game.growth.any(growth => growth is :weed(_)), is_drum_full) {
    (true, true) => "{complaint()} Change a letter and roll again."
    (true, false) => "{complaint()} An empty slot prints nothing, so fill the drum and roll again."
    (false, true) => "The drum is full. If every word looks right, pull the whistle."
    (false, false) => introduction()
  }
}

fn verdict() -> Text {
  if game.attempt.has_coarse_weed() {
    "{complaint()} {game.street.name} is won all the same."
  } else {
    "{game.street.name} is in full bloom!"
  }
}

fn complaint() -> Text {
  var text = "Weeds!"
  weeds = game.attempt.weeds_to_name()
  if not weeds.is_empty() { text.add(" The word list has no {weeds.join(" or ")}.") }
  if game.attempt.has_coarse_weed() { text.add(" Mind your language, please.") }
  text
}

fn introduction() -> Text {
  warning = match game.street.drain_count() {
    0 => "Each one lands again a full turn later."
    1 => "Mind the drain cover, which skips the drum on a notch."
    else => "Each drain cover skips the drum on a notch."
  }

  "Set {game.road.drum_size} letters on the drum to finish every word. {warning}"
}
