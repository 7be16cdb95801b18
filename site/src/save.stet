// The player's progress, as the browser keeps it for all of its tabs.
import storage
import ./attempt { Attempt }
import ./harvest { harvest }
import ./progress { Progress }

// Each change is made to the newest save, which may be another tab's, and is made again if that tab
// saves meanwhile. So it can't read the page's vars, and is given the street as a parameter.
pub helper saved_progress(on.outside_change) {
  live slot = storage.slot("progress", Progress(), on.outside_change: on.outside_change())
  pub live progress = @slot.value

  // This outlasts the next save, which makes the slot readable again. Damage that's done once the
  // page is open loses nothing, since the slot keeps the value that it had.
  pub var was_lost = @slot.is_unreadable

  pub fn dismiss_loss() { @was_lost = false }

  pub fn read_again() { @slot.read_again() }

  pub fn move_to(street: Str) { @slot.change(it => it.move_to(street)) }

  pub fn keep_letters(street: Str, letters: Str) {
    @slot.change(it => it.keep_letters(street, letters))
  }

  pub fn take_clue(street: Str, poster: Int) { @slot.change(it => it.take_clue(street, poster)) }

  pub fn keep_growth(attempt: Attempt) {
    var harvested = copy @progress
    harvest(edit harvested, attempt)

    // With nothing to add, a save would only risk crossing with another tab's.
    if harvested != @progress { @slot.change(it => harvest(edit it, attempt)) }
  }
}
