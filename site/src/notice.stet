// A line that says how things stand, and what to do next.
import ./directory
import ./game
import ./place { Sequel }
import ./player

// This is none unless the street is in bloom.
live sequel: Sequel? = if game.is_in_bloom { game.place.sequel(game.progress) } else { none }

pub view Notice() {
  <div class="notice">
    <p role="status">{message()}</p>
    if @sequel is some(sequel) { <WayOn sequel={sequel}/> }
  </div>
}

view WayOn(sequel: Sequel) {
  match sequel {
    :next_street(number) => <button class="primary" on.click={player.go_to(:town(number))}>
      "Next street"
    </button>
    :next_lane(lane) => <button class="primary" on.click={player.go_to(:country(lane))}>
      "Next lane"
    </button>
    :town_won => <button class="primary" on.click={directory.show_lanes()}>"To the lanes"</button>
    :grade_won(_) => {}
  }
}

// The notice says one of four kinds of thing.
fn message() -> Text {
  if game.is_driving { return "Stand well back, please." }
  if @sequel is some(sequel) { return in_bloom(sequel) }
  if game.growth.any(growth => growth is :weed(_)) { return about_weeds() }
  about_the_drum()
}

const mind_your_language = "Mind your language, please."

fn in_bloom(sequel: Sequel) -> Text {
  // Every word is listed, so the only weeds are coarse ones, which are never named.
  verdict = if game.attempt.has_coarse_weed() {
    "Weeds! {mind_your_language} {game.street.name} is won all the same."
  } else {
    "{game.street.name} is in full bloom!"
  }

  match sequel {
    :next_street(_) | :next_lane(_) => verdict
    :grade_won(grade) => "{verdict} There's no next lane, since you've won every {grade.title} one."
    :town_won =>
      "Best in show! The whole town is in bloom, and most streets have other words to grow."
  }
}

fn about_weeds() -> Text {
  var text = "Weeds!"
  weeds = game.attempt.weeds_to_name()
  if not weeds.is_empty() { text.add(" The word list has no {weeds.join(" or ")}.") }
  if game.attempt.has_coarse_weed() { text.add(" {mind_your_language}") }
  if is_drum_full() {
    "{text} Change a letter and roll again."
  } else {
    "{text} An empty slot prints nothing, so fill the drum and roll again."
  }
}

fn about_the_drum() -> Text {
  if is_drum_full() {
    return "The drum is full. If every word looks right, pull the whistle."
  }

  warning = match game.street.drain_count() {
    0 => "Each one lands again a full turn later."
    1 => "Mind the drain cover, which skips the drum on a notch."
    else => "Each drain cover skips the drum on a notch."
  }

  "Set {game.road.drum_size} letters on the drum to finish every word. {warning}"
}

fn is_drum_full() -> Bool { game.attempt.drum.slots.all(letter => letter is not none) }
