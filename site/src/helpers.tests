// Steps and questions that the page's tests share.
import test_tabs { BrowserTab, css, open_blank_tab, open_tab, wait }

// A whole drive takes less work at a low frame rate.
pub fn open_game(address: Str = "/") -> BrowserTab {
  tab = open_tab(address)
  tab.set_frame_rate(10)
  tab
}

pub fn open_saved_game(save: Str) -> BrowserTab {
  tab = open_blank_tab()
  tab.store(:local, "progress", save)
  tab.visit("/")
  tab.set_frame_rate(10)
  tab
}

pub fn drive_with(tab: BrowserTab, letters: Str) {
  tab.click("Clear the drum")
  type_letters(tab, letters)
  tab.click("Pull the whistle")
  tab.click("Full steam!")
  wait(3s)
}

// A blank, as in "PE_BAR", passes over its slot.
pub fn type_letters(tab: BrowserTab, letters: Str) {
  for letter in letters.lower_ascii().chars {
    tab.press(if letter == '_' { "right" } else { "{letter}" })
  }
}

fn with_blanks(letters: [Text]) -> Text {
  letters.map(letter => if letter.is_empty() { "_" } else { copy letter }).join("")
}

pub fn drum_letters(tab: BrowserTab) -> Text { with_blanks(tab.texts(css(".dial b"))) }

pub fn sheet_letters(tab: BrowserTab) -> Text { with_blanks(tab.texts(css(".sheet b"))) }

// The streets are numbered from 1 here, as they are on the page.
pub fn visit_street(tab: BrowserTab, number: Int) {
  tab.click(css("#directory"))
  tab.click(css("#street-{number - 1}"))
}

// This asks the town's list for a lane by its number, as in ("Stiff", 42).
pub fn visit_lane(tab: BrowserTab, grade: Str, number: Int) {
  tab.click(css("#directory"))
  tab.type("{grade} lane number", "{number}")
  tab.press("enter")
}

// A save in which the streets and lanes with these names have been won.
pub fn save_with_wins(names: [Text]) -> Text {
  visits = names.map(name => "\"{name}\":" + `{"prize":"first"}`)
  `{"visits":{` + visits.join(",") + `}}`
}

pub fn nameplate(tab: BrowserTab) -> Text { tab.texts(css("#directory b")).join("") }

// How far across the window an element's middle is.
pub fn middle(tab: BrowserTab, selector: Str) -> F64 {
  box = tab.bounding_box(css(selector))
  box.x + box.width / 2.0
}
