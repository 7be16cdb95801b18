import random
import test_tabs { BrowserTab, css, wait }
import ./helpers {
  clues_read, drive_with, drum_letters, grown_letters, inked_letters, notice, open_game,
  open_saved_game, plant_genera, rosettes, tally, type_letters, visit_street, weed_labels,
  weedy_letters,
}

with test_tabs

// The first number after `name` in an element's transform.
fn transformed(tab: BrowserTab, selector: Str, name: Str) -> F64 {
  transform = tab.attribute(css(selector), "transform") else panic("there's no transform")
  (_, some(rest)) = transform.cut_text("{name}(") else panic("the transform has another form")
  rest.replace(")", " ").cut(' ').0.to_float() else panic("the transform has no number")
}

test "letters are printed one at a time, as the drum reaches them" {
  tab = open_game()
  type_letters(tab, "UVWXYZ")
  tab.press("enter")
  expect tab.texts(css(".drum .type")).join("") == "UVWXYZ"
  expect inked_letters(tab) == ""
  wait(1500ms)
  expect inked_letters(tab) == "UV"
  wait(6s)
  expect inked_letters(tab) == "UVUWXYYZ" and tab.is_visible("Pull the whistle")
}

test "the slot that's drawn at the bottom of the drum is the one that the kerbstone below names" {
  tab = open_game()
  tab.click("Pull the whistle")
  wait(700ms)
  for _ in 0..18 {
    wait(200ms)
    x = transformed(tab, ".roller", "translate")
    square = (x / 60.0).floor().to_int_clamped(0, 99)
    number = tab.texts(css("#square-{square} .kerb-number"))[0].to_int() else panic("no number")
    angle =
      transformed(tab, ".drum", "rotate") + transformed(tab, ".drum .slot-{number - 1}", "rotate")
    expect (angle - 360.0 * (angle / 360.0).round()).abs() <= 30.0
  }
}

test "the drum turns clockwise, once for every six squares" {
  tab = open_game()
  tab.click("Pull the whistle")
  (x, turn) = (transformed(tab, ".roller", "translate"), transformed(tab, ".drum", "rotate"))
  wait(2s)
  squares = (transformed(tab, ".roller", "translate") - x) / 60.0
  turns = (transformed(tab, ".drum", "rotate") - turn) / 360.0
  expect squares > 6.0 and (turns - squares / 6.0).abs() < 0.001
}

test "the letters can't be changed during a drive" {
  tab = open_game()
  type_letters(tab, "PEYBAR")
  tab.click("Pull the whistle")
  wait(1s)
  for target in ["Slot 6", "X", "Erase", "Clear the drum"] { tab.click(target) }
  tab.press("q")
  wait(7s)
  expect drum_letters(tab) == "PEYBAR" and inked_letters(tab) == "PEPYBAAR"
}

test "a second pull hurries the drive, and the next drive is slow again" {
  tab = open_game()
  drive_with(tab, "PEYBAR")
  tab.click("Pull the whistle")
  wait(3s)
  expect tab.is_visible("Full steam!")
}

test "changing a letter puts fresh paper down for just the posters that it reaches" {
  tab = open_game()
  drive_with(tab, "PEYBAR")
  tab.click("Slot 5")
  tab.press("e")
  expect inked_letters(tab) == "PEPY"
}

test "each real word sprouts its own plant once the drum has finished it" {
  tab = open_game()
  type_letters(tab, "PEYBAT")
  tab.press("enter")
  wait(1s)
  expect plant_genera(tab).is_empty()
  wait(1s)
  expect plant_genera(tab) == ["Peasia"]
  wait(5s)
  expect plant_genera(tab) == ["Peasia", "Poppia", "Basilia", "Peatia"]
}

test "any words from the list win the street, but only once they've been printed" {
  tab = open_game()
  type_letters(tab, "PEYBAK")
  expect notice(tab).contains("The drum is full.")
  drive_with(tab, "PEYBAK")
  expect notice(tab).contains("High Street is in full bloom!")
}

test "nonsense comes up as labelled weeds, beside the plants" {
  tab = open_game()
  drive_with(tab, "PXYBAQ")
  expect plant_genera(tab) == ["Poppia", "Basilia"]
  expect weed_labels(tab) == ["Sulking PXASdock", "Lesser PEAQweed"]
  expect weedy_letters(tab) == "PXASPEAQ"
  expect grown_letters(tab) == "POPPYBASIL"
  expect notice(tab).contains("The word list has no PXAS or PEAQ.")
}

test "a drum with an empty slot still rolls, and leaves a hole" {
  tab = open_game()
  drive_with(tab, "PEYBA")
  expect weed_labels(tab) == ["Stinking PEA_bane"]
  expect tab.count(css(".inked")) == 7 and tab.count(css("#square-17 .inked")) == 0
  expect notice(tab).contains("An empty slot prints nothing")
}

test "a letter typed in one tab doesn't wipe the letters that were set in another" {
  (first, second) = (open_game(), open_game())
  drive_with(first, "PEYBAR")
  second.click("Slot 6")
  second.press("t")
  first.reload()
  expect drum_letters(first) == "PEYBAT" and plant_genera(first) == ["Peasia", "Poppia", "Basilia"]
}

test "however two tabs take turns, they show one drum, with every letter that either has set" {
  set_time_limit(180s)
  var rng = random.new(each(1, 2))
  tabs = [open_game(), open_game()]
  var letters = List<Text>.filled(6, "_")
  for _ in 0..20 {
    (tab, slot) = (tabs[rng.below(2)], rng.below(6))
    tab.click("Slot {slot + 1}")
    match rng.below(10) {
      0 => tab.reload()
      1 => {
        tab.click("Clear the drum")
        letters.fill("_")
      }
      2..=4 if letters[slot] != "_" => {
        tab.press("backspace")
        letters[slot] = "_"
      }
      else => {
        letters[slot] = "{Char(u8('A' + rng.below(26)))}"
        type_letters(tab, letters[slot])
      }
    }

    for either in tabs { expect drum_letters(either) == letters.join("") }
  }
}

test "a tab that was asleep while another set the drum catches up before it's used" {
  (key, letters) = each(("k", "KEYBAR"), ("enter", "PEYBAR"))
  tab = open_game()
  tab.store(:local, "progress", `{"visits":{"High Street":{"letters":"PEYBAR"}}}`, is_heard: false)
  tab.press(key)
  expect drum_letters(tab) == letters
}

test "a letter that another tab sets during a drive waits for the drive to end" {
  set_time_limit(60s)
  (first, second) = (open_game(), open_game())
  type_letters(first, "PEYBAR")
  first.press("enter")
  second.click("Slot 6")
  second.press("x")
  expect drum_letters(first) == "PEYBAR"
  wait(8s)
  expect drum_letters(first) == "PEYBAX" and drum_letters(second) == "PEYBAX"
  first.click(css("#directory"))
  expect first.is_visible("1 of 12 streets in bloom")
}

fn tells_of_lost_save(tab: BrowserTab) -> Bool {
  tab.has_text(css("body"), "Your earlier progress couldn't be read.")
}

test "a save that can't be read is kept, and the player is told until they dismiss that" {
  tab = open_saved_game(`{broken`)
  expect tells_of_lost_save(tab) and drum_letters(tab) == "______"
  tab.press("p")
  visit_street(tab, 2)
  expect tells_of_lost_save(tab) and tab.stored(:local, "progress.unread") == `{broken`
  tab.click("Dismiss")
  expect not tells_of_lost_save(tab)
  tab.reload()
  visit_street(tab, 1)
  expect not tells_of_lost_save(tab) and drum_letters(tab) == "P_____"
}

const whole_save = `{"street":"High Street","visits":{"High Street":{"letters":"PEYBAR",`
  + `"printed":["PEAS","POPPY","BASIL","PEAR"],"clues":[2],"prize":"third"}},`
  + `"album":["WORM","PEAS","POPPY","BASIL","PEAR"]}`

test "a first visit and a readable save get no such message, and the save loses nothing" {
  tab = open_game()
  expect not tells_of_lost_save(tab)
  tab.store(:local, "progress", whole_save)
  tab.store(:local, "muted", `{broken`)
  expect not tells_of_lost_save(tab)
  tab.reload()
  expect not tells_of_lost_save(tab) and drum_letters(tab) == "PEYBAR"
  expect clues_read(tab) == ["The herb in pesto"]
  expect rosettes(tab) == ["3rd"] and tally(tab) == "5"
}

test "however a save is damaged, none of it is used, and the message lasts as long as the page" {
  set_time_limit(60s)
  damaged = each(
    "",
    "null",
    "[]",
    "{whole_save[..whole_save.size - 1]}",
    whole_save.replace("third", "fourth"),
    whole_save.replace("[2]", `["2"]`),
  )
  tab = open_saved_game(damaged)
  expect tells_of_lost_save(tab)
  expect drum_letters(tab) == "______" and tally(tab) == "0"
  drive_with(tab, "PEYBAR")
  expect rosettes(tab) == ["1st"]
  tab.click("Next street")
  expect tells_of_lost_save(tab) and tab.stored(:local, "progress.unread") == damaged
  tab.reload()
  expect not tells_of_lost_save(tab) and tally(tab) == "4"
}

test "a save that's damaged while the page is open costs no progress, whatever is done next" {
  set_time_limit(60s)
  tab = open_game()
  type_letters(tab, "PE")
  step = each("type", "clue", "street", "grow")
  if step == "grow" { tab.press("enter") }
  tab.store(:local, "progress", `{broken`, is_heard: each(true, false))
  match step {
    "type" => tab.press("y")
    "clue" => tab.click("Clue for poster 1")
    "street" => visit_street(tab, 2)
    else => wait(3s)
  }

  expect not tells_of_lost_save(tab) and tab.stored(:local, "progress.unread") == `{broken`
  tab.reload()
  visit_street(tab, 1)
  expect drum_letters(tab) == if step == "type" { "PEY___" } else { "PE____" }
}

test "each tab tells of a lost save until it's dismissed there, even before anything is saved" {
  (first, second) = (open_saved_game(`{broken`), open_game())
  first.click("Dismiss")
  for key in ["right", "p"] {
    first.press(key)
    expect not tells_of_lost_save(first) and tells_of_lost_save(second)
  }

  expect drum_letters(second) == "_P____"
}
