// The end of the drum, seen close up, with a button for each slot.
import ./cursor { Cursor }
import ./drum { glyph }
import ./game
import ./keyboard
import ./layout { angle_of }

pub view Dial() {
  <div class="dial" role="group" aria-label="The drum">
    for slot, letter in game.attempt.drum.slots key slot {
      here = Cursor.slot(slot)
      <div class="spoke slot-{slot}" style.--angle="{angle_of(F64(slot), game.road.drum_size)}deg">
        <button
          id="slot-{slot}"
          class="plain"
          class.lit={game.touched_slot == slot}
          aria-label="Slot {slot + 1}"
          aria-description={if letter is none { "empty" } else { glyph(letter) }}
          aria-pressed={game.attempt.chosen_slot() == slot}
          on.click={game.adjust(:choose(here))}
          on.focus={keyboard.follow_focus(here)}
          on.pointerenter={game.hover(slot)}
          on.pointerleave={game.hover(none)}
        >
          <b>{glyph(letter)}</b>
          <small>"{slot + 1}"</small>
        </button>
      </div>
    }
    <button class="plain hub" aria-label="Empty the drum" on.click={game.adjust(:empty)}>
      "Empty"
    </button>
  </div>
}
