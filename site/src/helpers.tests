// What the page's tests share. A helper that only one file needs stays in that file.
import json { Json }
import test_tabs { BoundingBox, BrowserTab, css, open_blank_tab, open_tab, role, wait }

// Opening the game

// A whole drive takes less work at a low frame rate.
pub fn open_game(address: Str = "/") -> BrowserTab {
  tab = open_tab(address)
  tab.set_frame_rate(10)
  tab
}

pub fn open_saved_game(save: Str) -> BrowserTab {
  tab = open_blank_tab()
  tab.store(:local, "progress", save)
  tab.visit("/")
  tab.set_frame_rate(10)
  tab
}

pub fn open_phone(width: Int, height: Int, save: Str? = none) -> BrowserTab {
  tab = open_blank_tab()
  tab.add_touch_screen()
  tab.store(:local, "progress", save)
  tab.resize(width, height)
  tab.visit("/")
  tab.set_frame_rate(10)
  tab.set_reduced_motion(true)
  tab
}

// Playing

pub fn drive_with(tab: BrowserTab, letters: Str) {
  tab.click("Clear the drum")
  type_letters(tab, letters)
  tab.click("Pull the whistle")
  tab.click("Full steam!")
  wait(3s)
}

// A blank, as in "PE_BAR", passes over its slot.
pub fn type_letters(tab: BrowserTab, letters: Str) {
  for letter in letters.lower_ascii().chars {
    tab.press(if letter == '_' { "right" } else { "{letter}" })
  }
}

// The streets are numbered from 1 here, as they are on the page.
pub fn visit_street(tab: BrowserTab, number: Int) {
  tab.click(css("#directory"))
  tab.click(css("#street-{number - 1}"))
}

// This asks the town's list for a lane by its number, as in ("Stiff", 42).
pub fn visit_lane(tab: BrowserTab, grade: Str, number: Int) {
  tab.click(css("#directory"))
  tab.type("{grade} lane number", "{number}")
  tab.press("enter")
}

// Saves

// These give a save's fields without using the game's own types, so a test notices if those change.
// A field that's none is left out.
pub data SavedVisit is Json {
  letters: Text? = none,
  printed: List<Text>? = none,
  clues: List<Int>? = none,
  prize: Text? = none,
}

pub type Visits = Map<Text, SavedVisit>

data Save is Json { street: Text?, visits: Visits?, album: List<Text>? }

pub fn save_with(street: Text? = none, visits: Visits? = none, album: List<Text>? = none) -> Text {
  json.encode(Save { street, visits, album })
}

// The same visit to each of these streets or lanes.
pub fn visits_to(names: [Text], visit: SavedVisit) -> Visits {
  Map.of(names, name => (copy name, copy visit))
}

pub fn wins_in(names: [Text]) -> Visits { visits_to(names, SavedVisit { prize: "first" }) }

test "a save has just the fields that it's given" {
  expect save_with(visits: wins_in(["High Street"]), album: ["PEAS"])
    == `{"visits":{"High Street":{"prize":"first"}},"album":["PEAS"]}`
}

// From "Stiff Lane 1" to "Stiff Lane 999", for example.
pub fn lane_names(grade: Str) -> List<Text> { List.filled_by(999, i => "{grade} Lane {i + 1}") }

// Reading the page

fn with_blanks(letters: [Text]) -> Text {
  letters.map(letter => if letter.is_empty() { "_" } else { copy letter }).join("")
}

pub fn drum_letters(tab: BrowserTab) -> Text { with_blanks(tab.texts(css(".dial b"))) }

pub fn sheet_letters(tab: BrowserTab) -> Text { with_blanks(tab.texts(css(".sheet b"))) }

pub fn nameplate(tab: BrowserTab) -> Text { tab.texts(css("#directory b")).join("") }

pub fn notice(tab: BrowserTab) -> Text {
  [text] = tab.texts(role(:status)) else panic("the page hasn't just one notice")
  text
}

pub fn clues_read(tab: BrowserTab) -> List<Text> { tab.texts(css(".clue p")) }

// The letters that the drum has printed in the picture's holes.
pub fn inked_letters(tab: BrowserTab) -> Text { tab.texts(css(".inked text")).join("") }

// The sheet's words that have come up as plants, run together.
pub fn grown_letters(tab: BrowserTab) -> Text { tab.texts(css(".grown b")).join("") }

// The sheet's words that have come up as weeds, run together.
pub fn weedy_letters(tab: BrowserTab) -> Text { tab.texts(css(".weedy b")).join("") }

// Just these words have come up as plants, as in "PEAS BASIL".
pub fn expect_plants(tab: BrowserTab, words: Str) {
  expect grown_letters(tab) == words.replace(" ", "")
  expect tab.count(css("#scene .plant")) == words.words().list().size
}

// The Latin name of each plant in the street, as in "Poppia papyracea".
pub fn plant_labels(tab: BrowserTab) -> List<Text> { tab.texts(css("#scene .plant text")) }

// The first word of each of those names.
pub fn plant_genera(tab: BrowserTab) -> List<Text> {
  plant_labels(tab).map(name => "{name.cut(' ').0}")
}

// Both lines of each weed's label, as in "Sulking PXASdock".
pub fn weed_labels(tab: BrowserTab) -> List<Text> {
  tab.texts(css(".marker text")).chunks(2).map(lines => lines.join(" "))
}

// What each rosette says, as in "1st". While the town's list is open, these are the list's.
pub fn rosettes(tab: BrowserTab, within: Str = "body") -> List<Text> {
  tab.texts(css("{within} .rosette text"))
}

// The lane that the town's open list offers in each grade.
pub fn lanes_offered(tab: BrowserTab) -> List<Text> { tab.texts(css(".grade .fingerpost")) }

// The number on the album's button.
pub fn tally(tab: BrowserTab) -> Text { tab.texts(css(".tally")).join(" ") }

// The packets that the open album shows.
pub fn packets_on_page(tab: BrowserTab) -> List<Text> { tab.texts(css("figcaption")) }

// This opens the album, reads every page, and closes it. The newest packet comes first.
pub fn packets(tab: BrowserTab) -> Text {
  tab.click("Seed album")
  var words = packets_on_page(tab)
  while tab.is_visible("Older") and tab.is_enabled("Older") {
    tab.click("Older")
    words += packets_on_page(tab)
  }

  tab.press("escape")
  words.join(" ")
}

// Measuring the page

pub const controls = ".word, .dial button, .keyboard button, .whistle"

// How far across the window an element's middle is.
pub fn middle(tab: BrowserTab, selector: Str) -> F64 {
  box = tab.bounding_box(css(selector))
  box.x + box.width / 2.0
}

pub fn is_in_dialog_view(tab: BrowserTab, selector: Str) -> Bool {
  (box, dialog) = (tab.bounding_box(css(selector)), tab.bounding_box(css("dialog")))
  dialog.y <= box.y and box.y + box.height <= dialog.y + dialog.height
}

pub fn expect_in_view(tab: BrowserTab, selectors: Str, width: Int, height: Int) {
  for box in tab.bounding_boxes(css(selectors)) {
    expect 0.0 <= box.x and box.x + box.width <= F64(width)

    // The page scrolls by whole pixels.
    expect 0.0 <= box.y.round() and (box.y + box.height).round() <= F64(height)
  }
}

pub fn expect_no_overlaps(boxes: [BoundingBox]) {
  for i, box in boxes { expect not boxes[..i].any(other => other.overlaps(box)) }
}

fn expect_finger_sized(tab: BrowserTab) {
  for box in tab.bounding_boxes(css(".hole, {controls}")) {
    expect box.width >= 24.0 and box.height >= 24.0
  }
}

fn expect_parts_apart(tab: BrowserTab) {
  expect_no_overlaps(tab.bounding_boxes(css("#scene, .notice, .clue, .warning-bar, {controls}")))
}

// At 390 by 800, the whole page is in view.
pub fn expect_fits_large_phone(tab: BrowserTab) {
  expect_in_view(tab, "main, #scene, {controls}", 390, 800)
  expect_finger_sized(tab)
  expect_parts_apart(tab)
}

// At 360 by 640, the controls are in view together once the page is scrolled to its end.
pub fn expect_fits_small_phone(tab: BrowserTab) {
  tab.scroll_by(css(".notice"), 0.0, 1000.0)
  expect_in_view(tab, controls, 360, 640)
  expect_finger_sized(tab)
  expect_parts_apart(tab)
  expect not tab.overflows_horizontally(css("html"))
}

// This slot is lit, and so are the holes at these positions, in the picture and on the sheet. Each
// of them has an arrow, and nothing else is lit. Slots and positions count from 0.
pub fn expect_lit(tab: BrowserTab, slot: Int, holes: [Int]) {
  arrows = tab.bounding_boxes(css(".arrow"))
  expect tab.texts(css(".dial .lit small")) == ["{slot + 1}"]
  expect tab.count(css("#scene .lit")) == holes.size and tab.count(css(".sheet .lit")) == holes.size
  expect arrows.size == holes.size and tab.count(css(".hop")) == holes.size - 1
  for i, position in holes {
    expect tab.count(css("#square-{position}.lit.slot-{slot} .hole")) == 1
    expect tab.texts(css("#hole-{position}.lit.slot-{slot} small")) == ["{slot + 1}"]
    expect (arrows[i].x + arrows[i].width / 2.0 - middle(tab, "#square-{position}")).abs() < 1.0
  }
}
