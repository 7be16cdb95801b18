import test_tabs { css, open_tab }
import ./helpers { drum_letters, sheet_letters, type_letters }

with test_tabs

test "the first street has four posters, whose words have holes in them" {
  tab = open_tab("/")
  expect tab.count(css("#scene .heading")) == 4
  expect tab.texts(css("#scene .letter")).join("") == "ASPOPSILPE"
  expect tab.count(css("#scene .hole")) == 8
  expect tab.texts(css(".kerb-number")).join("") == "123456123456123456"
}

test "typing fills the slots in turn, and comes round again" {
  tab = open_tab("/")
  type_letters(tab, "UVWXYZ")
  expect drum_letters(tab) == "UVWXYZ"
  expect sheet_letters(tab) == "UVAS" + "POUPW" + "XYSIL" + "PEYZ"
  type_letters(tab, "K")
  expect drum_letters(tab) == "KVWXYZ"
}

test "after a hole is touched, typing runs along the holes" {
  tab = open_tab("/")
  tab.click("Poster 2, letter 3")
  type_letters(tab, "PY")
  expect drum_letters(tab) == "P_Y___"
  expect tab.is_focused("Poster 3, letter 1")
}

test "the keys on the screen set and erase letters, and the hub empties the drum" {
  tab = open_tab("/")
  for target in ["Slot 4", "B", "A", "X", "Erase"] { tab.click(target) }
  expect drum_letters(tab) == "___BA_"
  tab.click("Empty the drum")
  tab.click("P")
  expect drum_letters(tab) == "P_____"
}

test "Backspace takes back what was just typed, or else the chosen letter" {
  tab = open_tab("/")
  type_letters(tab, "ABCDEF")
  tab.press("backspace")
  tab.press("backspace")
  expect drum_letters(tab) == "ABCD__"
  tab.click("Slot 2")
  tab.press("backspace")
  expect drum_letters(tab) == "A_CD__"
}

test "the arrow keys go round the drum, and other keys set nothing" {
  tab = open_tab("/")
  for key in ["7", "é", "ctrl+c", "left", "z", "right", "shift+b"] { tab.press(key) }
  expect drum_letters(tab) == "_B___Z"
}
