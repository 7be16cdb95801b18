// Several tabs that play at once, and share one save.
import random
import test_tabs { css, wait }
import ./helpers {
  clues_read, drive_with, drum_letters, nameplate, open_game, plant_genera, rosettes, type_letters,
  visit_street,
}

with test_tabs

test "a letter typed in one tab doesn't wipe the letters that were set in another" {
  (first, second) = (open_game(), open_game())
  drive_with(first, "PEYBAR")
  second.click("Slot 6")
  second.press("t")
  first.reload()
  expect drum_letters(first) == "PEYBAT" and plant_genera(first) == ["Peasia", "Poppia", "Basilia"]
}

test "however two tabs take turns, they show one drum, with every letter that either has set" {
  set_time_limit(180s)
  var rng = random.new(each(1, 2))
  tabs = [open_game(), open_game()]
  var letters = List<Text>.filled(6, "_")
  for _ in 0..20 {
    (tab, slot) = (tabs[rng.below(2)], rng.below(6))
    tab.click("Slot {slot + 1}")
    match rng.below(10) {
      0 => tab.reload()
      1 => {
        tab.click("Clear the drum")
        letters.fill("_")
      }
      2..=4 if letters[slot] != "_" => {
        tab.press("backspace")
        letters[slot] = "_"
      }
      else => {
        letters[slot] = "{Char(u8('A' + rng.below(26)))}"
        type_letters(tab, letters[slot])
      }
    }

    for either in tabs { expect drum_letters(either) == letters.join("") }
  }
}

test "a tab that was asleep while another set the drum catches up before it's used" {
  (key, letters) = each(("k", "KEYBAR"), ("enter", "PEYBAR"))
  tab = open_game()
  tab.store(:local, "progress", `{"visits":{"High Street":{"letters":"PEYBAR"}}}`, is_heard: false)
  tab.press(key)
  expect drum_letters(tab) == letters
}

test "a letter that another tab sets during a drive waits for the drive to end" {
  set_time_limit(60s)
  (first, second) = (open_game(), open_game())
  type_letters(first, "PEYBAR")
  first.press("enter")
  second.click("Slot 6")
  second.press("x")
  expect drum_letters(first) == "PEYBAR"
  wait(8s)
  expect drum_letters(first) == "PEYBAX" and drum_letters(second) == "PEYBAX"
  first.click(css("#directory"))
  expect first.is_visible("1 of 12 streets in bloom")
}

test "two tabs that win different streets at once keep both rosettes" {
  set_time_limit(120s)
  first = open_game()
  second = open_game()
  visit_street(second, 2)
  type_letters(first, "PEYBAR")
  type_letters(second, "WLEMRP")
  first.press("enter")
  second.press("enter")
  wait(8s)
  first.click("Next street")
  expect nameplate(first) == "Orchard Row"
  second.click(css("#directory"))
  expect second.is_visible("2 of 12 streets in bloom")
}

test "tabs in one lane share its drum and clues, and a tab that's elsewhere keeps its own" {
  set_time_limit(240s)
  (first, second) = (open_game("/?lane=gentle-1"), open_game("/?lane=gentle-1"))
  elsewhere = open_game("/?lane=gentle-2")
  type_letters(first, "WEL")
  type_letters(elsewhere, "SNONRA")
  type_letters(second, "___DGE")
  second.click("Clue for poster 1")
  expect drum_letters(first) == "WELDGE" and clues_read(first).size == 1
  for tab in [first, elsewhere] { tab.click("Pull the whistle") }
  wait(10s)
  for tab in [second, elsewhere] { tab.reload() }
  expect nameplate(second) == "Gentle Lane 1" and rosettes(second) == ["2nd"]
  expect drum_letters(elsewhere) == "SNONRA" and rosettes(elsewhere) == ["1st"]
}
