import colors
import test_tabs { css, open_tab }
import ./helpers { drum_letters, expect_lit, sheet_letters, type_letters, visit_street }

with test_tabs

test "the first street has four posters, whose words have holes in them" {
  tab = open_tab("/")
  expect tab.count(css("#scene .heading")) == 4
  expect tab.texts(css("#scene .letter")).join("") == "ASPOPSILPE"
  expect tab.count(css("#scene .hole")) == 8
  expect tab.texts(css(".kerb-number")).join("") == "123456123456123456"
}

test "typing fills the slots in turn, and comes round again" {
  tab = open_tab("/")
  type_letters(tab, "UVWXYZ")
  expect drum_letters(tab) == "UVWXYZ"
  expect sheet_letters(tab) == "UVAS" + "POUPW" + "XYSIL" + "PEYZ"
  type_letters(tab, "K")
  expect drum_letters(tab) == "KVWXYZ"
}

test "after a hole is touched, typing runs along the holes" {
  tab = open_tab("/")
  tab.click("Poster 2, letter 3")
  type_letters(tab, "PY")
  expect drum_letters(tab) == "P_Y___"
  expect tab.is_focused("Poster 3, letter 1")
}

test "the keys on the screen set and erase letters, and the hub empties the drum" {
  tab = open_tab("/")
  for target in ["Slot 4", "B", "A", "X", "Erase"] { tab.click(target) }
  expect drum_letters(tab) == "___BA_"
  tab.click("Clear the drum")
  tab.click("P")
  expect drum_letters(tab) == "P_____"
}

test "Backspace takes back what was just typed, or else the chosen letter" {
  tab = open_tab("/")
  type_letters(tab, "ABCDEF")
  tab.press("backspace")
  tab.press("backspace")
  expect drum_letters(tab) == "ABCD__"
  tab.click("Slot 2")
  tab.press("backspace")
  expect drum_letters(tab) == "A_CD__"
}

test "the arrow keys go round the drum, and other keys set nothing" {
  tab = open_tab("/")
  for key in ["7", "é", "ctrl+c", "left", "z", "right", "shift+b"] { tab.press(key) }
  expect drum_letters(tab) == "_B___Z"
}

test "touching a slot shows every hole that it will reach, and no other" {
  tab = open_tab("/")
  expected: List<List<Int>> = [[0, 6], [1], [8], [9], [10, 16], [17]]
  for slot, holes in expected {
    tab.click("Slot {slot + 1}")
    expect_lit(tab, slot, holes)
  }
}

test "pointing at a slot shows its holes, until the pointer leaves or a key is pressed" {
  tab = open_tab("/")
  tab.hover("Slot 5")
  expect_lit(tab, 4, [10, 16])
  tab.hover(css("h1"))
  expect_lit(tab, 0, [0, 6])
  tab.hover("Slot 5")
  tab.press("p")
  expect drum_letters(tab) == "P_____"
  expect_lit(tab, 1, [1])
}

test "a hole in the street can be touched, and its letter is pencilled in a full turn away too" {
  tab = open_tab("/")
  tab.click(css("#square-16 .hole"))
  tab.press("a")
  expect tab.texts(css("#scene .hole text")) == ["", "", "", "", "", "A", "A", ""]
}

test "after a drain cover, each hole gets the slot after the one that it would have had" {
  tab = open_tab("/")
  visit_street(tab, 7)
  type_letters(tab, "QUVWXYZ")
  expect sheet_letters(tab) == "TUVD" + "XARQ" + "VPPYZ" + "QAIWX" + "YZMUN"
  expect tab.count(css("#square-8 .drain")) == 1 and tab.texts(css(".skipped")) == ["2"]
  expect tab.texts(css(".sheet > li")).find("A drain cover") == 2
  tab.click("Slot 2")
  expect_lit(tab, 1, [1, 22])
}

test "the sound can be switched off, and stays off" {
  tab = open_tab("/")
  expect tab.attribute("Sound", "aria-pressed") == "true"
  tab.click("Sound")
  tab.reload()
  expect tab.attribute("Sound", "aria-pressed") == "false"
}

const style_sheet: Str = embed "../style.css"

// This is WCAG's formula.
fn contrast_on_white(color: colors.Color) -> F64 {
  light =
    [color.red(), color.green(), color.blue()].map(it => colors.srgb_to_linear(F64(it) / 255.0))
  1.05 / (0.2126 * light[0] + 0.7152 * light[1] + 0.0722 * light[2] + 0.05)
}

test "every slot's colour has a contrast of at least 4.5 to 1 on white" {
  slot = each(0..10)
  (_, some(rest)) = style_sheet.cut_text(".slot-{slot} \{ --slot: ") else panic("there's no rule")
  color = colors.parse(rest.cut(' ').0) else panic("the rule has no colour")
  expect contrast_on_white(color) >= 4.5
}
