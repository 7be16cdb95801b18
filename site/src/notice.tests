import random
import test_tabs
import ./helpers { drive_with, grown_letters, notice, open_game, visit_street }
import ./plans { plans }
import ./words

with test_tabs

const fill_the_drum = "An empty slot prints nothing, so fill the drum and roll again."

test "the notice introduces a street by its slots and drain covers, and warns of a drive" {
  tab = open_game()
  expect notice(tab)
    == "Set 6 letters on the drum to finish every word. Each one lands again a full turn later."
  visit_street(tab, 7)
  expect notice(tab)
    == "Set 7 letters on the drum to finish every word. "
      + "Mind the drain cover, which skips the drum on a notch."
  visit_street(tab, 12)
  expect notice(tab)
    == "Set 10 letters on the drum to finish every word. "
      + "Each drain cover skips the drum on a notch."
  tab.click("Pull the whistle")
  expect notice(tab) == "Stand well back, please."
}

test "an empty slot doesn't hide a weed that has all its letters" {
  tab = open_game()
  drive_with(tab, "PEXBA")
  expect grown_letters(tab) == "PEASBASIL"
  expect notice(tab) == "Weeds! The word list has no POPPX. {fill_the_drum}"
}

test "a word that has an empty hole isn't named" {
  tab = open_game()
  drive_with(tab, "PEYBA")
  expect notice(tab) == "Weeds! {fill_the_drum}"
}

test "in any street, the notice names just the weeds that have all their letters, in order" {
  set_time_limit(180s)
  empty_slots = each(0, 1, 3)
  var rng = random.new(empty_slots)
  tab = open_game()
  for number, plan in plans {
    var slots = List<u8>.filled_by(plan.slots, slot => if slot < empty_slots {
      '_'
    } else {
      "AELOPRST"[rng.below(8)]
    })

    rng.shuffle(edit slots)
    letters = slots.utf8_lossy()
    visit_street(tab, number + 1)
    drive_with(tab, letters)

    said = notice(tab).replace(".", "")
    named = said.words().list().filter(word => word == word.upper_ascii())
    weeds = plan.words(letters).filter(word => not word.has('_') and not words.is_listed(word))
    expect named.join(" ") == weeds.join(" ")
    expect said.contains("fill the drum") == (empty_slots > 0)
  }
}
