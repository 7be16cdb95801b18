// Setting letters, from a real keyboard or from the one on the screen.
import browser
import icons { Icon }
import ./attempt { Adjustment }
import ./cursor { Cursor }
import ./drum { Letter }
import ./game
import ./player

pub fn press(event: KeyEvent) {
  if event.ctrl or event.meta or event.alt { return }
  match event.key {
    "ArrowLeft" => player.adjust(:step(-1))
    "ArrowRight" => player.adjust(:step(1))
    "Backspace" | "Delete" => player.adjust(:erase)
    "Enter" if event.target_is_self => {
      // Moving the focus to the drum would scroll the street out of sight.
      player.pull_whistle()
      return
    }
    else => player.adjust(:write(letter_of(event.key) else return))
  }

  event.prevent_default()
  Window.focus(cursor_id())
}

// The focus follows the cursor here too, but the page mustn't scroll from under a finger.
fn press_on_screen(adjustment: Adjustment) {
  player.adjust(adjustment)
  button = document.get_element_by_id(cursor_id()) else panic("the cursor has no button")
  button.focus(prevent_scroll: true)
}

fn cursor_id() -> Text {
  match game.attempt.cursor {
    :slot(slot) => "slot-{slot}"
    :hole(position) => "hole-{position}"
  }
}

// The cursor follows Tab. When it's the focus that has followed the cursor, there's nothing to do.
pub fn follow_focus(cursor: Cursor) {
  if cursor != game.attempt.cursor { player.adjust(:choose(cursor)) }
}

fn letter_of(key: Str) -> Letter? {
  if key.size == 1 { Letter.of(key.upper_ascii()[0]) } else { none }
}

// These keys never take the focus themselves.
pub view Keyboard() {
  <div class="keyboard" role="group" aria-label="Letters" on.mousedown.prevent={}>
    <div><Keys letters="QWERTYUIOP"/></div>
    <div><Keys letters="ASDFGHJKL"/></div>
    <div>
      <Keys letters="ZXCVBNM"/>
      <button
        class="plain eraser"
        tabindex="-1"
        aria-label="Erase"
        on.click={press_on_screen(:erase)}
      >
        <Icon name={icons.delete}/>
      </button>
    </div>
  </div>
}

view Keys(letters: Str) {
  for letter in letters.bytes.filter_map(byte => Letter.of(byte)) {
    <button class="plain" tabindex="-1" on.click={press_on_screen(:write(letter))}>
      "{Char(letter)}"
    </button>
  }
}
