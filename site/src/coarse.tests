// Coarse words, as the page shows them.
import test_tabs { wait }
import ./coarse_list { coarse_words }
import ./helpers {
  SavedVisit, drive_with, expect_plants, notice, open_game, open_saved_game, packets, rosettes,
  save_with, visit_lane, visit_street, visits_to, weed_labels, weedy_letters,
}
import ./solver { all_lanes, drum_for }

with test_tabs

const mind = "Mind your language, please."
const roll_again = "Change a letter and roll again."

test "MORON is an unnamed weed with no packet, even after a reload, and costs no prize" {
  set_time_limit(120s)
  tab = open_game()
  visit_street(tab, 2)
  drive_with(tab, "WMORRP")
  for _ in 0..2 {
    expect_plants(tab, "GROW")
    expect weed_labels(tab) == ["False WORRbane", "Common APPMOdock", "Common Blushwort"]
    expect packets(tab) == "GROW"
    expect notice(tab) == "Weeds! The word list has no WORR or APPMO. {mind} {roll_again}"
    tab.reload()
  }

  drive_with(tab, "WLEMRP")
  expect rosettes(tab) == ["1st"]
  expect notice(tab) == "Potting Lane is in full bloom!"
  expect packets(tab) == "LEMON APPLE WORM GROW"
}

test "with no other whole weed, the notice names none" {
  tab = open_game()
  visit_street(tab, 2)
  drive_with(tab, "_MOR")
  expect weed_labels(tab)
    == ["Bog _ORRdock", "Bog A_PMOdock", "Creeping G_O_wort", "Common Blushwort"]
  expect packets(tab) == ""
  expect notice(tab)
    == "Weeds! {mind} An empty slot prints nothing, so fill the drum and roll again."
}

test "the sentence goes as soon as the coarse weed does" {
  set_time_limit(120s)
  tab = open_game()
  visit_street(tab, 7)
  drive_with(tab, "TOASFLE")
  expect_plants(tab, "TOAD APPLE LEMON")
  expect weed_labels(tab) == ["Common Blushwort", "Clinging TAISFweed"]
  expect notice(tab) == "Weeds! The word list has no TAISF. {mind} {roll_again}"

  tab.click("Slot 1")
  tab.press("m")
  expect notice(tab) == "The drum is full. If every word looks right, pull the whistle."
  drive_with(tab, "MOASFLE")
  expect_plants(tab, "TOAD FARM APPLE LEMON")
  expect weed_labels(tab) == ["Clinging MAISFwort"]
  expect packets(tab) == "FARM LEMON APPLE TOAD"
  expect notice(tab) == "Weeds! The word list has no MAISF. {roll_again}"
}

test "the sentence outlasts a change to another word, and an unprinted coarse word gets none" {
  set_time_limit(120s)
  tab = open_game()
  visit_street(tab, 2)
  drive_with(tab, "WMORRP")
  tab.click("Slot 1")
  tab.press("x")
  expect notice(tab) == "Weeds! The word list has no APPMO. {mind} {roll_again}"

  drive_with(tab, "XMOXRP")
  tab.click("Slot 4")
  tab.press("r")
  expect notice(tab) == "Weeds! The word list has no APPMO or GROX. {roll_again}"
}

test "a coarse word is a weed in a lane too" {
  tab = open_game("/?lane=stiff-7")
  drive_with(tab, "LANPSSHEGS")
  expect_plants(tab, "CAMP SLEEP PLANK")
  expect weed_labels(tab)
    == ["Common Blushwort", "Hairy STORGwort", "Creeping DHESSdock", "Clinging SNOUSweed"]
  expect packets(tab) == "PLANK SLEEP CAMP"
  expect notice(tab) == "Weeds! The word list has no STORG or DHESS or SNOUS. {mind} {roll_again}"
}

test "two coarse weeds get one sentence, and neither is named" {
  tab = open_game("/?lane=gentle-115")
  drive_with(tab, "SIMPAG")
  expect weed_labels(tab)
    == ["Common Blushwort", "Clinging MGLIbane", "Common Blushwort", "Hairy AMOANbane"]
  expect notice(tab) == "Weeds! The word list has no MGLI or AMOAN. {mind} {roll_again}"
}

test "a drum that could win with a coarse word still wins, though that word is a weed" {
  set_time_limit(120s)
  tab = open_game("/?lane=gentle-58")
  drive_with(tab, "BACOOO")
  for _ in 0..2 {
    expect_plants(tab, "BACON PIANO LILAC")
    expect weed_labels(tab) == ["Common Blushwort"] and packets(tab) == "LILAC PIANO BACON"
    expect rosettes(tab) == ["1st"] and tab.is_visible("Next lane")
    expect notice(tab) == "Weeds! {mind} Gentle Lane 58 is won all the same."
    tab.reload()
  }
}

test "an older save keeps its coarse packet and the rosette that came with it" {
  printed: List<Text> = ["BACON", "PIANO", "LILAC", "BOOB"]
  visit = SavedVisit { letters: "BACOOO", printed, clues: [0], prize: "second" }
  visits = visits_to(["Gentle Lane 58"], visit)
  tab = open_saved_game(save_with(street: "Gentle Lane 58", visits: visits, album: printed))
  expect weed_labels(tab) == ["Common Blushwort"] and rosettes(tab) == ["2nd"]
  visit_street(tab, 2)
  drive_with(tab, "WMORRP")
  tab.reload()
  expect packets(tab) == "GROW BOOB LILAC PIANO BACON"
}

test "one of the foulest words is a Common Blushwort, and isn't named, even after a reload" {
  set_time_limit(120s)
  tab = open_game()
  visit_street(tab, 4)
  drive_with(tab, "EATARS")
  for _ in 0..2 {
    expect_plants(tab, "ROSE PEAR VASE")
    expect packets(tab) == "VASE PEAR ROSE"
    expect notice(tab) == "Weeds! The word list has no SUTAR or SOAL. {mind} {roll_again}"
    expect weed_labels(tab) == ["Lesser SUTARbane", "Common Blushwort", "False SOALdock"]
    tab.reload()
  }
}

test "a coarse word that isn't listed wins nothing, and costs no prize" {
  set_time_limit(120s)
  tab = open_game("/?lane=gentle-229")
  drive_with(tab, "LACAPA")
  expect_plants(tab, "LACE PALE CANAL FLOCK")
  expect weed_labels(tab) == ["Common Blushwort"] and weedy_letters(tab) == "CRAP"
  expect rosettes(tab).is_empty() and notice(tab) == "Weeds! {mind} {roll_again}"

  tab.click("Slot 5")
  tab.press("b")
  tab.click("Pull the whistle")
  wait(10s)
  expect rosettes(tab) == ["1st"]
  expect notice(tab) == "Gentle Lane 229 is in full bloom!"
}

test "a coarse word with one more letter is an ordinary weed, and is named" {
  tab = open_game("/?lane=gentle-442")
  drive_with(tab, "PFAMPY")
  expect_plants(tab, "PRAM APPLE")
  expect weed_labels(tab) == ["Stinking PIPFdock", "Common FARTYdock"]
  expect notice(tab) == "Weeds! The word list has no PIPF or FARTY. {roll_again}"
}

test "a rude word that's listed and isn't coarse is a plant, and leaves a packet" {
  tab = open_game("/?lane=gentle-434")
  drive_with(tab, "SIAKEP")
  expect rosettes(tab) == ["1st"] and notice(tab) == "Gentle Lane 434 is in full bloom!"
  expect packets(tab) == "SNAKE KEY BASIL PRICK STALE"
}

// This reads all that the page shows, where a poster's letters stand apart, so it covers any new
// place that a word might be said.
test "every coarse word can be printed, and then shows only as the letters on its poster" {
  set_time_limit(1200s)
  lanes = all_lanes(:middling)
  tab = open_game()
  for word in coarse_words() {
    index = lanes.find_where(lane => drum_for(lane, word) is not none) else panic("it fits no lane")
    visit_lane(tab, "Middling", index + 1)
    drive_with(tab, drum_for(lanes[index], word) else panic("it fitted just now"))
    expect not tab.screen().upper_ascii().contains(word) and not packets(tab).contains(word)
    expect weedy_letters(tab).contains(word)
    expect weed_labels(tab).has("Common Blushwort") and notice(tab).contains(mind)
  }
}
