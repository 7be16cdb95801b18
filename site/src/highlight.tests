// Which holes are lit, as slots and holes are touched. marks.tests has how a lit hole looks.
import test_tabs { BrowserTab, css, open_tab, wait }
import ./helpers {
  drum_letters, expect_lit, middle, open_game, sheet_letters, type_letters, visit_street,
}
import ./plans { plans }

with test_tabs

test "touching a slot shows every hole that it will reach, and no other" {
  tab = open_tab("/")
  expected: List<List<Int>> = [[0, 6], [1], [8], [9], [10, 16], [17]]
  for slot, holes in expected {
    tab.click("Slot {slot + 1}")
    expect_lit(tab, slot, holes)
  }
}

test "pointing at a slot shows its holes, until the pointer leaves or a key is pressed" {
  tab = open_tab("/")
  tab.hover("Slot 5")
  expect_lit(tab, 4, [10, 16])
  tab.hover(css("h1"))
  expect_lit(tab, 0, [0, 6])
  tab.hover("Slot 5")
  tab.press("p")
  expect drum_letters(tab) == "P_____"
  expect_lit(tab, 1, [1])
}

test "after a drain cover, each hole gets the slot after the one that it would have had" {
  tab = open_tab("/")
  visit_street(tab, 7)
  type_letters(tab, "QUVWXYZ")
  expect sheet_letters(tab) == "TUVD" + "XARQ" + "VPPYZ" + "QAIWX" + "YZMUN"
  expect tab.count(css("#square-8 .drain")) == 1 and tab.texts(css(".skipped")) == ["2"]
  expect tab.texts(css(".sheet > li")).find("A drain cover") == 2
  tab.click("Slot 2")
  expect_lit(tab, 1, [1, 22])
}

test "in every street, each slot lights up just the holes that get its letter" {
  set_time_limit(480s)
  tab = open_game()
  tab.set_reduced_motion(true)
  for number, plan in plans {
    visit_street(tab, number + 1)
    letters = "FJKQUVWXYZ"[..plan.slots]
    expect tab.count(css(".spoke")) == plan.slots
    for slot in reverse 0..plan.slots {
      tab.click("Slot {slot + 1}")
      expect_lit(tab, slot, plan.holes_of(slot))
      type_letters(tab, letters[slot..slot + 1])
    }

    pencilled = plan.filled(letters)
    expect tab.texts(css("#scene .letter, #scene .hole text")).join("") == pencilled
    expect sheet_letters(tab) == pencilled
  }
}

test "pointing at any hole, or choosing it, lights up its slot's holes past three drain covers" {
  set_time_limit(120s)
  tab = open_game()
  tab.set_reduced_motion(true)
  visit_street(tab, 12)
  plan = plans[11]
  selector = each("#hole-N", "#square-N .hole")
  for position, square in plan.squares().bytes {
    slot = square.to_digit(10) else continue
    hole = css(selector.replace("N", "{position}"))
    tab.hover(hole)
    expect_lit(tab, slot, plan.holes_of(slot))
    tab.click(hole)
    tab.hover(css("h1"))
    expect_lit(tab, slot, plan.holes_of(slot))
  }
}

// The last street, in a window that's narrow enough for it to scroll.
fn open_scrolling_street() -> BrowserTab {
  tab = open_game()
  tab.set_reduced_motion(true)
  tab.resize(700, 900)
  visit_street(tab, 12)
  tab
}

test "a hole that's clicked in a street that scrolls lights up its own slot" {
  tab = open_scrolling_street()
  for position in [12, 14] { tab.click(css("#square-{position} .hole")) }
  wait(500ms)
  expect_lit(tab, 4, plans[11].holes_of(4))
}

test "in a street that scrolls, any hole that's clicked stays under the pointer, and lit" {
  set_time_limit(120s)
  tab = open_scrolling_street()
  for position, square in plans[11].squares().bytes {
    slot = square.to_digit(10) else continue
    hole = "#square-{position} .hole rect"
    tab.hover(css(hole))
    before = middle(tab, hole)
    tab.pointer_down()
    tab.pointer_up()
    wait(200ms)
    expect (middle(tab, hole) - before).abs() < 1.0
    expect_lit(tab, slot, plans[11].holes_of(slot))
  }
}

test "in a street that scrolls under a resting pointer, the lit holes are the next letter's" {
  set_time_limit(120s)
  tab = open_scrolling_street()
  tab.click(css("#square-0 .hole"))
  for square in plans[11].squares().bytes {
    slot = square.to_digit(10) else continue
    expect_lit(tab, slot, plans[11].holes_of(slot))
    tab.press("right")
    wait(200ms)
  }
}

test "on a phone, a finger can touch each slot of the biggest drum" {
  set_time_limit(120s)
  tab = open_game()
  tab.set_reduced_motion(true)
  tab.resize(390, 700)
  visit_street(tab, 12)
  for slot in reverse 0..10 {
    tab.tap("Slot {slot + 1}")
    expect_lit(tab, slot, plans[11].holes_of(slot))
  }
}

// How tall a window has to be to show all of these at once.
fn height_of(tab: BrowserTab, selectors: Str) -> F64 {
  boxes = tab.bounding_boxes(css(selectors))
  top = boxes.map(box => box.y).min() else panic("there's nothing to measure")
  bottom = boxes.map(box => box.y + box.height).max() else panic("there's nothing to measure")
  bottom - top
}

test "on a phone that's held sideways, a slot fits on the screen with its lit holes" {
  tab = open_game()
  tab.resize(844, 390)
  tab.tap("Slot 1")
  expect height_of(tab, "#slot-0, .sheet .lit") <= 390.0
}

test "in every street, all the slots and holes fit in the window together" {
  set_time_limit(180s)
  (width, height) = each((390, 664), (667, 375), (844, 390), (932, 430), (768, 1024), (1280, 600))
  tab = open_game()
  tab.set_reduced_motion(true)
  tab.resize(width, height)
  for number in 1..=plans.size {
    visit_street(tab, number)
    expect height_of(tab, ".spoke button, .sheet .hole") <= F64(height)
    expect not tab.overflows_horizontally(css("html"))
  }
}
