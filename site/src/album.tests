import test_tabs { css }
import ./helpers {
  drive_with, drum_letters, open_game, open_saved_game, packets_on_page, plant_labels, rosettes,
  save_with, tally, visit_street,
}
import ./progress { Progress }

with test_tabs

const word_list: Str = embed "words.txt"

test "an empty album says how to fill it, and keeps typing away from the drum" {
  tab = open_game()
  tab.click("Seed album")
  expect tab.has_text(css("dialog"), "Every real word that you print leaves a packet here")
  tab.press("p")
  tab.press("escape")
  expect tab.count(css("dialog")) == 0 and drum_letters(tab) == "______"
}

test "after a drive whose only listed word is coarse, the empty album says why it's empty" {
  tab = open_game()
  visit_street(tab, 2)
  drive_with(tab, "_MOR")
  tab.click("Seed album")
  expect tab.count(css("figure")) == 0
  expect tab.texts(css("dialog > p")).join("")
    == "Every real word that you print leaves a packet here, unless it's coarse, even if the rest "
      + "of its street is weeds. There are 7,996 to collect."
}

test "the empty album counts just the packets that printing the whole word list would leave" {
  set_time_limit(60s)
  var progress = Progress()
  progress.record_drive("High Street", word_list.words().list().map(word => "{word}"), false)
  tab = open_game()
  tab.click("Seed album")
  expect tab.has_text(css("dialog"), " {progress.album.size.with_commas()} ")
}

test "each listed word is kept once, with the newest first, and weeds aren't kept" {
  set_time_limit(60s)
  tab = open_game()
  for letters in ["PEYBAT", "PXYBAR", "PEYBAR"] { drive_with(tab, letters) }
  tab.click("Next street")
  drive_with(tab, "WLEMRP")
  tab.click("Next street")
  drive_with(tab, "LPEHOR")
  tab.reload()
  tab.click("Seed album")
  expect tab.is_visible("13 varieties grown") and tally(tab) == "13"
  expect packets_on_page(tab).join(" ") == "THORN HOLLY GRAPE LEEK LEMON GROW APPLE WORM PEAR PEAT"
  tab.click("Older")
  expect packets_on_page(tab) == ["BASIL", "POPPY", "PEAS"]
  expect tab.is_visible("Page 2 of 2") and tab.is_disabled("Older")
}

test "an album with one packet has one variety, and no buttons for pages" {
  tab = open_game()
  drive_with(tab, "XXXBAX")
  tab.click("Seed album")
  expect tab.is_visible("1 variety grown") and packets_on_page(tab) == ["BASIL"]
  expect tab.texts(css("dialog button")) == ["Close"]
}

test "the eleventh packet starts a second page, and the album always opens at the first" {
  newer = List<Text>.filled(10, "PEAR")
  tab = open_saved_game(save_with(album: ["PEAS"] + newer))
  tab.click("Seed album")
  expect tab.is_visible("Page 1 of 2") and tab.is_disabled("Newer")
  tab.click("Older")
  expect packets_on_page(tab) == ["PEAS"]
  tab.click("Newer")
  expect tab.is_visible("Page 1 of 2") and packets_on_page(tab) == newer
  for target in ["Older", "Close", "Seed album"] { tab.click(target) }
  expect tab.is_visible("Page 1 of 2") and packets_on_page(tab) == newer
}

test "an album that was edited by hand still shows every packet" {
  tab = open_game()
  tab.store(:local, "progress", `{"album":["PEAS","","I","ÉCLAT","PEAS"]}`)
  tab.click("Seed album")
  expect packets_on_page(tab) == ["PEAS", "ÉCLAT", "I", "", "PEAS"]
  expect tab.count(css("dialog .plant")) == 5
}

test "LAB has the same harmless name in the street and on its packet" {
  set_time_limit(60s)
  tab = open_game("/?lane=gentle-716")
  drive_with(tab, "LSBALL")
  names = plant_labels(tab)
  expect names.sorted()
    == ["Cabalia splendens", "Dellia magnifica", "Labradoria magnifica", "Stillia magnifica"]
  expect rosettes(tab) == ["1st"]
  tab.click("Seed album")
  expect tab.texts(css("dialog .label text")) == names.reversed()
}

test "a packet of LAB that was saved earlier stays, and shows the harmless name" {
  tab = open_saved_game(`{"album":["LAB"]}`)
  tab.click("Seed album")
  expect packets_on_page(tab) == ["LAB"]
  expect tab.texts(css("dialog .label text")) == ["Labradoria magnifica"]
}
