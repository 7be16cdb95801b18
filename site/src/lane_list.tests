import test_tabs { BrowserTab, css, role, wait }
import ./helpers {
  SavedVisit, drive_with, drum_letters, lane_names, lanes_offered, nameplate, open_game,
  open_saved_game, packets, rosettes, save_with, type_letters, visit_lane, visits_to, wins_in,
}

with test_tabs

fn unfinished_lanes(tab: BrowserTab) -> List<Text> {
  tab.click(css("#directory"))
  names = tab.texts(css(".unfinished button"))
  tab.press("escape")
  names
}

test "a new player wins Gentle Lane 1 from the list, which doesn't count towards the town" {
  set_time_limit(240s)
  tab = open_game()
  tab.click(css("#directory"))
  expect tab.texts(css(".won")) == ["0 of 999 won", "0 of 999 won", "0 of 999 won"]
  expect lanes_offered(tab) == ["Gentle Lane 1", "Middling Lane 1", "Stiff Lane 1"]
  tab.click("Gentle Lane 1")
  expect nameplate(tab) == "Gentle Lane 1" and tab.address() == "/?lane=gentle-1"
  expect drum_letters(tab) == "______" and tab.count(css("#scene .heading")) == 5
  expect tab.count(css(".drain")) == 0

  drive_with(tab, "WELDGE")
  expect rosettes(tab) == ["1st"]
  expect packets(tab) == "PETAL HEAD HEDGE SEW WEED"
  tab.click(css("#directory"))
  expect tab.texts(css(".won")) == ["1 of 999 won", "0 of 999 won", "0 of 999 won"]
  expect lanes_offered(tab) == ["Gentle Lane 2", "Middling Lane 1", "Stiff Lane 1"]
  expect tab.is_visible("0 of 12 streets in bloom")
}

test "each grade counts its own wins, and offers its lowest gap, if it has one" {
  others: List<Text> = ["Middling Lane 999", "Middling Lane 3", "Middling Lane 1", "Potting Lane"]
  tab = open_saved_game(save_with(visits: wins_in(lane_names("Stiff") + others)))
  tab.click(css("#directory"))
  expect tab.texts(css(".won")) == ["0 of 999 won", "3 of 999 won", "999 of 999 won"]
  expect lanes_offered(tab) == ["Gentle Lane 1", "Middling Lane 2"]
  expect tab.has_text(css("#lanes-stiff"), "Every one is in bloom!")
  expect tab.is_visible("1 of 12 streets in bloom")
  tab.type("Stiff lane number", "999")
  tab.click("Go to that Stiff lane")
  expect nameplate(tab) == "Stiff Lane 999"
}

test "anything but a lane's number gets a sentence, and reaches neither the drum nor the whistle" {
  set_time_limit(240s)
  tab = open_game()
  tab.press("p")
  before = tab.stored(:local, "progress")
  tab.click(css("#directory"))
  for text in ["0", "1000", "2.5", "abc", ""] {
    tab.type("Gentle lane number", text)
    expect tab.count(role(:alert)) == 0
    tab.press("enter")
    expect tab.texts(role(:alert)) == ["Type a whole number from 1 to 999."]
  }

  for key in ["left", "backspace", "escape"] { tab.press(key) }
  expect nameplate(tab) == "High Street" and drum_letters(tab) == "P_____" and tab.address() == "/"
  expect tab.is_visible("Pull the whistle") and tab.stored(:local, "progress") == before
}

test "on a phone, the sentence is brought into view under the last field" {
  tab = open_game()
  tab.set_reduced_motion(true)
  tab.resize(360, 640)
  visit_lane(tab, "Stiff", 1000)
  (sentence, list) = (tab.bounding_box(role(:alert)), tab.bounding_box(css("dialog")))
  expect sentence.y + sentence.height <= list.y + list.height - 5.0
}

test "the Enter that opens a lane doesn't start a drive, and the next letter goes in its drum" {
  tab = open_game()
  visit_lane(tab, "Middling", 42)
  wait(500ms)
  expect nameplate(tab) == "Middling Lane 42" and tab.is_visible("Pull the whistle")
  tab.press("q")
  expect drum_letters(tab) == "Q_______" and tab.count(css("dialog")) == 0
}

test "the unfinished lanes are those with a letter or a clue, by grade and then number" {
  set_time_limit(120s)
  tab = open_game()
  tab.press("p")
  visit_lane(tab, "Stiff", 7)
  type_letters(tab, "A")
  visit_lane(tab, "Gentle", 30)
  tab.click("Clue for poster 2")
  visit_lane(tab, "Gentle", 4)
  type_letters(tab, "B")
  visit_lane(tab, "Middling", 5)
  expect unfinished_lanes(tab) == ["Gentle Lane 4", "Gentle Lane 30", "Stiff Lane 7"]

  tab.click(css("#directory"))
  tab.click("Gentle Lane 4")
  expect drum_letters(tab) == "B_____"
  tab.click("Clear the drum")
  visit_lane(tab, "Stiff", 7)
  drive_with(tab, "LANPSTREYS")
  expect unfinished_lanes(tab) == ["Gentle Lane 30"]
}

test "a lane that's left in the middle of a drive isn't won, and nor is the next" {
  tab = open_game("/?lane=gentle-1")
  type_letters(tab, "WELDGE")
  tab.press("enter")
  wait(2s)
  visit_lane(tab, "Gentle", 2)
  wait(8s)
  expect tab.count(css(".inked")) == 0
    and rosettes(tab).is_empty()
    and drum_letters(tab) == "______"
  expect unfinished_lanes(tab) == ["Gentle Lane 1"]
}

test "with every lane begun and no network, the list offers them all, and the last can be won" {
  set_time_limit(180s)
  names = ["Gentle", "Middling", "Stiff"].flat_map(grade => lane_names(grade))
  visits = visits_to(names.reversed(), SavedVisit { letters: "_A________", clues: [0] })
  tab = open_saved_game(save_with(visits: visits))
  tab.set_network(:offline, optional: true)
  expect unfinished_lanes(tab) == names
  visit_lane(tab, "Stiff", 999)
  drive_with(tab, "DRHAKECROA")
  expect rosettes(tab) == ["2nd"]
  tab.click("Next lane")
  expect nameplate(tab) == "Stiff Lane 1" and drum_letters(tab) == "_A________"
}
