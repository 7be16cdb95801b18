// This measures the screen, so it takes in every transform and style between the game's numbers and
// what a player sees.
import math { tau }
import test_tabs { BrowserTab, css, wait }
import ./helpers { open_game, type_letters, visit_street }
import ./plans { plans }

with test_tabs

// How far out a measurement may be, in notches.
const error = 0.01

data Point { x: F64, y: F64 }

// These come in the page's order. Measuring is slow, so it pays to ask for several at once.
fn centres(tab: BrowserTab, selectors: Str) -> List<Point> {
  tab.bounding_boxes(css(selectors))
    .map(box => Point { x: box.x + box.width / 2.0, y: box.y + box.height / 2.0 })
}

// How far a slot has turned clockwise, past the point that's straight under its hub.
fn notches_past(hub: Point, slot: Point, slots: Int) -> F64 {
  F64(slots) * (hub.x - slot.x).atan2(slot.y - hub.y) / tau
}

test "each square meets its own slot, on a drum of any size and over drain covers" {
  set_time_limit(180s)

  // These have drums of six to ten slots, and from no drain covers to three.
  number = each(1, 7, 10, 11, 12)
  plan = plans[number - 1]
  squares = plan.squares()
  letters = "FJKQUVWXYZ"[..plan.slots]
  tab = open_game()
  tab.set_reduced_motion(true)
  visit_street(tab, number)
  type_letters(tab, letters)
  for slot in 0..plan.slots {
    expect tab.texts(css(".drum .slot-{slot} .type")) == [letters[slot..slot + 1]]
  }

  kerb_numbers = tab.texts(css(".kerb-number"))
  kerbstones = centres(tab, ".kerbstone")
  axle_at_rest = centres(tab, ".drum .brass")[0]
  var seen = Set<Int>()
  tab.click("Pull the whistle")

  // The steamroller covers less than a square in each wait, so it's seen on all of them.
  while tab.is_visible("Full steam!") {
    wait(200ms)
    points = centres(tab, "#square-0 .kerbstone, .drum .socket, .drum .brass, .dial button")
    (start, sockets, axle) = (points[0], points[1..], points[1 + plan.slots])
    (buttons, hub) = (points[2 + plan.slots..], points[2 + 2 * plan.slots])
    travel = (axle.x - start.x) / (kerbstones[1].x - kerbstones[0].x)
    position = travel.round().to_int() else panic("the drum isn't on the screen")
    if not 0 <= position < squares.size { continue }
    seen.add(position)

    slot = position % plan.slots
    drum = notches_past(axle, sockets[slot], plan.slots)
    dial = notches_past(hub, buttons[slot], plan.slots)
    expect kerb_numbers[position] == "{slot + 1}"
    expect drum.abs() < 0.5 + error and dial.abs() < 0.5 + error

    // A drain cover tips the machine back. Anywhere else, the drum turns just as far as it rolls.
    is_lifted = axle.y < axle_at_rest.y - 0.1
    expect is_lifted == (squares[position] == '#')
    if not is_lifted {
      rolled = travel - F64(position)
      expect (drum - rolled).abs() < error and (dial - rolled).abs() < error
    }
  }

  expect seen.size == squares.size
  at_rest = centres(tab, "#slot-0, .hub")
  expect notches_past(at_rest[1], at_rest[0], plan.slots).abs() < error
  expect tab.texts(css("#scene .letter, #scene .inked text")).join("") == plan.filled(letters)
}

// The first number after `name` in an element's transform.
fn transformed(tab: BrowserTab, selector: Str, name: Str) -> F64 {
  transform = tab.attribute(css(selector), "transform") else panic("there's no transform")
  (_, some(rest)) = transform.cut_text("{name}(") else panic("the transform has another form")
  rest.replace(")", " ").cut(' ').0.to_float() else panic("the transform has no number")
}

test "the slot that's drawn at the bottom of the drum is the one that the kerbstone below names" {
  tab = open_game()
  tab.click("Pull the whistle")
  wait(700ms)
  for _ in 0..18 {
    wait(200ms)
    x = transformed(tab, ".roller", "translate")
    square = (x / 60.0).floor().to_int_clamped(0, 99)
    number = tab.texts(css("#square-{square} .kerb-number"))[0].to_int() else panic("no number")
    angle =
      transformed(tab, ".drum", "rotate") + transformed(tab, ".drum .slot-{number - 1}", "rotate")
    expect (angle - 360.0 * (angle / 360.0).round()).abs() <= 30.0
  }
}

test "the drum turns clockwise, once for every six squares" {
  tab = open_game()
  tab.click("Pull the whistle")
  (x, turn) = (transformed(tab, ".roller", "translate"), transformed(tab, ".drum", "rotate"))
  wait(2s)
  squares = (transformed(tab, ".roller", "translate") - x) / 60.0
  turns = (transformed(tab, ".drum", "rotate") - turn) / 360.0
  expect squares > 6.0 and (turns - squares / 6.0).abs() < 0.001
}
