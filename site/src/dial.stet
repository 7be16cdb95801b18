// The end of the drum, seen close up, with a button for each slot.
import ./cursor { Cursor }
import ./drum { glyph }
import ./game
import ./highlight
import ./keyboard
import ./layout { angle_of }
import ./player

pub view Dial() {
  // It turns along with the steamroller's drum, and stops when it's next the right way up.
  live size = game.road.drum_size
  live last_notch = game.road.squares.size.ceil_div(@size) * @size
  live turn = -angle_of(game.attempt.position().clamp(0.0, F64(@last_notch)), @size)

  <div
    class="dial"
    role="group"
    aria-label="The drum"
    style.--turn="{@turn}deg"
    style.--slots={@size}
  >
    for slot, letter in game.attempt.drum.slots key slot {
      here = Cursor.slot(slot)
      <div class="spoke slot-{slot}" style.--angle="{angle_of(F64(slot), game.road.drum_size)}deg">
        <button
          id="slot-{slot}"
          class="plain"
          class.lit={highlight.lit_slot == slot}
          aria-label="Slot {slot + 1}"
          aria-description={if letter is none { "empty" } else { glyph(letter) }}
          aria-pressed={game.attempt.chosen_slot() == slot}
          on.click={player.adjust(:choose(here))}
          on.focus={keyboard.follow_focus(here)}
          on.keydown.enter.prevent={player.pull_whistle()}
          on.pointermove={highlight.hover(slot)}
          on.pointerleave={highlight.hover(none)}
        >
          <b>{glyph(letter)}</b>
          <small>"{slot + 1}"</small>
        </button>
      </div>
    }
    <button class="plain hub" aria-label="Clear the drum" on.click={player.adjust(:empty)}>
      "Clear"
    </button>
  </div>
}
