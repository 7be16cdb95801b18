// The proof sheet, which has all of the street's words together, with the drum's letters pencilled
// in.
import ./cursor { Cursor }
import ./drum { glyph }
import ./game
import ./highlight
import ./keyboard
import ./player
import ./street { Poster }

pub view Sheet() {
  <div class="desk">
    <ol class="sheet" aria-label="The posters">
      for number, poster in game.street.posters key number {
        <li><Word poster={poster} number={number}/><Clue poster={poster} number={number}/></li>
        if game.road.squares.get(poster.end) is some(:drain) {
          <li class="drain"><span class="sr-only">"A drain cover"</span></li>
        }
      }
    </ol>
  </div>
}

view Word(poster: Poster, number: Int) {
  live growth = game.growth[number]

  <div class="word" class.grown={@growth is :plant(_)} class.weedy={@growth is :weed(_)}>
    for position in poster.start..poster.end {
      if game.road.squares.get(position) is some(:printed(letter)) {
        <b>{glyph(letter)}</b>
      } else {
        <Hole
          position={position}
          label="Poster {number + 1}, letter {position - poster.start + 1}"
        />
      }
    }
  </div>
}

view Clue(poster: Poster, number: Int) {
  <div class="clue" aria-live="polite">
    if game.clues.has(number) {
      <p>{poster.clue}</p>
    } else {
      <button
        class="link"
        aria-label="Clue for poster {number + 1}"
        title="First prize goes to a street that's won with no clues."
        on.click={player.take_clue(number)}
      >
        "Clue"
      </button>
    }
  </div>
}

view Hole(position: Size, label: Str) {
  live here = Cursor.hole(position)
  live slot = game.road.slot_at(position)
  live letter = glyph(game.impression[position])

  <button
    id="hole-{position}"
    class="plain hole slot-{@slot}"
    class.lit={highlight.lit_holes.has(position)}
    aria-label={label}
    aria-description="Slot {@slot + 1}, {if @letter.is_empty() { "empty" } else { @letter }}"
    aria-pressed={game.attempt.cursor == @here}
    on.click={player.adjust(:choose(@here))}
    on.focus={keyboard.follow_focus(@here)}
    on.keydown.enter.prevent={player.pull_whistle()}
    on.pointermove={highlight.hover(@slot)}
    on.pointerleave={highlight.hover(none)}
  >
    <svg class="mark" viewBox="0 0 20 13" aria-hidden="true"><path d="M1 1h18l-9 11z"/></svg>
    <b>{@letter}</b>
    <small>"{@slot + 1}"</small>
  </button>
}
