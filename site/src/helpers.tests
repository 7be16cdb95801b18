// Steps and questions that the page's tests share.
import test_tabs { BrowserTab, css }

pub fn type_letters(tab: BrowserTab, letters: Str) {
  for letter in letters.lower_ascii().chars { tab.press("{letter}") }
}

fn with_blanks(letters: [Text]) -> Text {
  letters.map(letter => if letter.is_empty() { "_" } else { copy letter }).join("")
}

pub fn drum_letters(tab: BrowserTab) -> Text { with_blanks(tab.texts(css(".dial b"))) }

pub fn sheet_letters(tab: BrowserTab) -> Text { with_blanks(tab.texts(css(".sheet b"))) }
