// What a reload keeps, and saves that are old, damaged or have no room.
// other_tabs.tests has a save that several tabs share.
import test_tabs { BrowserTab, css, wait }
import ./helpers {
  clues_read, drive_with, drum_letters, grown_letters, nameplate, open_game, open_saved_game,
  packets, rosettes, tally, type_letters, visit_street,
}

with test_tabs

test "a reload keeps the street, each street's letters, and what has grown" {
  tab = open_game()
  drive_with(tab, "PEYBAR")
  visit_street(tab, 12)
  type_letters(tab, "FRE")
  tab.reload()
  expect drum_letters(tab) == "FRE_______"
  visit_street(tab, 1)
  expect drum_letters(tab) == "PEYBAR" and tab.count(css(".plant")) == 4
}

// The game wrote this before it had lanes.
const old_save = `{"street":"Potting Lane","visits":{"High Street":{"letters":"PEYBAR",`
  + `"printed":["PEAS","POPPY","BASIL","PEAR"],"clues":[],"prize":"first"},`
  + `"Potting Lane":{"letters":"WALMRP","printed":["WORM","APPAL","GROW","ALMON"],"clues":[3]}},`
  + `"album":["PEAS","POPPY","BASIL","PEAR","WORM","APPAL","GROW"]}`

test "a save from before the lanes loses nothing when a lane is won" {
  set_time_limit(240s)
  tab = open_saved_game(old_save)
  tab.visit("/?lane=gentle-1")
  tab.set_frame_rate(10)
  drive_with(tab, "WELDGE")
  tab.reload()
  expect rosettes(tab) == ["1st"]

  visit_street(tab, 1)
  expect drum_letters(tab) == "PEYBAR" and clues_read(tab).is_empty()
  expect rosettes(tab) == ["1st"] and tab.count(css("#scene .plant")) == 4
  visit_street(tab, 2)
  expect drum_letters(tab) == "WALMRP" and clues_read(tab) == ["A sour yellow fruit"]
  expect grown_letters(tab) == "WORMAPPALGROW" and rosettes(tab).is_empty()

  expect packets(tab) == "PETAL HEAD HEDGE SEW WEED GROW APPAL WORM PEAR BASIL POPPY PEAS"
}

fn tells_of_lost_save(tab: BrowserTab) -> Bool {
  tab.has_text(css("body"), "Your earlier progress couldn't be read.")
}

test "a save that can't be read is kept, and the player is told until they dismiss that" {
  tab = open_saved_game(`{broken`)
  expect tells_of_lost_save(tab) and drum_letters(tab) == "______"
  tab.press("p")
  visit_street(tab, 2)
  expect tells_of_lost_save(tab) and tab.stored(:local, "progress.unread") == `{broken`
  tab.click("Dismiss")
  expect not tells_of_lost_save(tab)
  tab.reload()
  visit_street(tab, 1)
  expect not tells_of_lost_save(tab) and drum_letters(tab) == "P_____"
}

const whole_save = `{"street":"High Street","visits":{"High Street":{"letters":"PEYBAR",`
  + `"printed":["PEAS","POPPY","BASIL","PEAR"],"clues":[2],"prize":"third"}},`
  + `"album":["WORM","PEAS","POPPY","BASIL","PEAR"]}`

test "a first visit and a readable save get no such message, and the save loses nothing" {
  tab = open_game()
  expect not tells_of_lost_save(tab)
  tab.store(:local, "progress", whole_save)
  tab.store(:local, "muted", `{broken`)
  expect not tells_of_lost_save(tab)
  tab.reload()
  expect not tells_of_lost_save(tab) and drum_letters(tab) == "PEYBAR"
  expect clues_read(tab) == ["The herb in pesto"]
  expect rosettes(tab) == ["3rd"] and tally(tab) == "5"
}

test "however a save is damaged, none of it is used, and the message lasts as long as the page" {
  set_time_limit(60s)
  damaged = each(
    "",
    "null",
    "[]",
    "{whole_save[..whole_save.size - 1]}",
    whole_save.replace("third", "fourth"),
    whole_save.replace("[2]", `["2"]`),
  )
  tab = open_saved_game(damaged)
  expect tells_of_lost_save(tab)
  expect drum_letters(tab) == "______" and tally(tab) == "0"
  drive_with(tab, "PEYBAR")
  expect rosettes(tab) == ["1st"]
  tab.click("Next street")
  expect tells_of_lost_save(tab) and tab.stored(:local, "progress.unread") == damaged
  tab.reload()
  expect not tells_of_lost_save(tab) and tally(tab) == "4"
}

test "a save that's damaged while the page is open costs no progress, whatever is done next" {
  set_time_limit(60s)
  tab = open_game()
  type_letters(tab, "PE")
  step = each("type", "clue", "street", "grow")
  if step == "grow" { tab.press("enter") }
  tab.store(:local, "progress", `{broken`, is_heard: each(true, false))
  match step {
    "type" => tab.press("y")
    "clue" => tab.click("Clue for poster 1")
    "street" => visit_street(tab, 2)
    else => wait(3s)
  }

  expect not tells_of_lost_save(tab) and tab.stored(:local, "progress.unread") == `{broken`
  tab.reload()
  visit_street(tab, 1)
  expect drum_letters(tab) == if step == "type" { "PEY___" } else { "PE____" }
}

test "each tab tells of a lost save until it's dismissed there, even before anything is saved" {
  (first, second) = (open_saved_game(`{broken`), open_game())
  first.click("Dismiss")
  for key in ["right", "p"] {
    first.press(key)
    expect not tells_of_lost_save(first) and tells_of_lost_save(second)
  }

  expect drum_letters(second) == "_P____"
}

test "the game can be played when its save is damaged and there's no room for another" {
  tab = open_game()
  tab.store(:local, "progress", "compost")
  tab.reload()
  tab.set_storage_full(true)
  drive_with(tab, "PEYBAR")
  expect rosettes(tab) == ["1st"]
  tab.click("Next street")
  expect nameplate(tab) == "Potting Lane"
}

test "what's done while there's no room to save is kept, and saved once there is" {
  set_time_limit(60s)
  tab = open_game()
  type_letters(tab, "Q")
  tab.set_storage_full(true)
  drive_with(tab, "PEYBAR")
  expect drum_letters(tab) == "PEYBAR"
  tab.set_storage_full(false)
  tab.click("Slot 6")
  tab.press("t")
  tab.reload()
  expect drum_letters(tab) == "PEYBAT" and tally(tab) == "4"
}
