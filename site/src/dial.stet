// The end of the drum, seen close up, with a button for each slot.
import ./cursor { Cursor }
import ./drum { glyph }
import ./game
import ./keyboard
import ./layout { angle_of }

pub view Dial() {
  // It turns along with the steamroller's drum, and stops when it's next the right way up.
  live size = game.road.drum_size
  live last_notch = game.road.squares.size.ceil_div(@size) * @size
  live turn = -angle_of(game.attempt.position().clamp(0.0, F64(@last_notch)), @size)

  <div
    class="dial"
    role="group"
    aria-label="The drum"
    style.--turn="{@turn}deg"
    style.--slots={@size}
  >
    for slot, letter in game.attempt.drum.slots key slot {
      here = Cursor.slot(slot)
      <div class="spoke slot-{slot}" style.--angle="{angle_of(F64(slot), game.road.drum_size)}deg">
        <button
          id="slot-{slot}"
          class="plain"
          class.lit={game.touched_slot == slot}
          aria-label="Slot {slot + 1}"
          aria-description={if letter is none { "empty" } else { glyph(letter) }}
          aria-pressed={game.attempt.chosen_slot() == slot}
          on.click={game.adjust(:choose(here))}
          on.focus={keyboard.follow_focus(here)}
          on.keydown.enter.prevent={game.pull_whistle()}
          on.pointermove={game.hover(slot)}
          on.pointerleave={game.hover(none)}
        >
          <b>{glyph(letter)}</b>
          <small>"{slot + 1}"</small>
        </button>
      </div>
    }
    <button class="plain hub" aria-label="Clear the drum" on.click={game.adjust(:empty)}>
      "Clear"
    </button>
  </div>
}
