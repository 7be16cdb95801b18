// This measures the screen, so it takes in every transform and style between the game's numbers and
// what a player sees.
import math { tau }
import test_tabs { BrowserTab, css, wait }
import ./helpers { open_game, type_letters, visit_street }
import ./plans { plans }

with test_tabs

// How far out a measurement may be, in notches.
const error = 0.003

data Point { x: F64, y: F64 }

// These come in the page's order. Measuring is slow, so it pays to ask for several at once.
fn centres(tab: BrowserTab, selectors: Str) -> List<Point> {
  tab.bounding_boxes(css(selectors))
    .map(box => Point { x: box.x + box.width / 2.0, y: box.y + box.height / 2.0 })
}

// How far a slot has turned clockwise, past the point that's straight under its hub.
fn notches_past(hub: Point, slot: Point, slots: Int) -> F64 {
  F64(slots) * (hub.x - slot.x).atan2(slot.y - hub.y) / tau
}

test "each square meets its own slot, on a drum of any size and over drain covers" {
  set_time_limit(180s)

  // These have drums of six to ten slots, and from no drain covers to three.
  number = each(1, 7, 10, 11, 12)
  plan = plans[number - 1]
  squares = plan.squares()
  letters = "FJKQUVWXYZ"[..plan.slots]
  tab = open_game()
  tab.set_reduced_motion(true)
  visit_street(tab, number)
  type_letters(tab, letters)
  for slot in 0..plan.slots {
    expect tab.texts(css(".drum .slot-{slot} .type")) == [letters[slot..slot + 1]]
  }

  kerb_numbers = tab.texts(css(".kerb-number"))
  kerbstones = centres(tab, ".kerbstone")
  axle_at_rest = centres(tab, ".drum .brass")[0]
  notch = kerbstones[1].x - kerbstones[0].x
  turn_at_rest = notches_past(axle_at_rest, centres(tab, ".drum .socket")[0], plan.slots)
  expect (turn_at_rest - (axle_at_rest.x - kerbstones[0].x) / notch).abs() < error

  var seen = Set<Int>()
  tab.click("Pull the whistle")

  // The steamroller covers less than a square in each wait, so it's seen on all of them.
  while tab.is_visible("Full steam!") {
    wait(200ms)
    points = centres(tab, "#square-0 .kerbstone, .drum .socket, .drum .brass, .dial button")
    (start, sockets, axle) = (points[0], points[1..], points[1 + plan.slots])
    (buttons, hub) = (points[2 + plan.slots..], points[2 + 2 * plan.slots])
    travel = (axle.x - start.x) / notch
    position = travel.round().to_int() else panic("the drum isn't on the screen")

    // The drum is already turning as it runs up to the first square.
    if position < 0 {
      expect (notches_past(axle, sockets[0], plan.slots) - travel).abs() < error
    }

    if not 0 <= position < squares.size { continue }
    seen.add(position)

    slot = position % plan.slots
    drum = notches_past(axle, sockets[slot], plan.slots)
    dial = notches_past(hub, buttons[slot], plan.slots)
    expect kerb_numbers[position] == "{slot + 1}"
    expect drum.abs() < 0.5 + error and dial.abs() < 0.5 + error

    // A drain cover tips the machine back. Anywhere else, the drum turns just as far as it rolls.
    is_lifted = axle.y < axle_at_rest.y - 0.1
    expect is_lifted == (squares[position] == '#')
    if not is_lifted {
      rolled = travel - F64(position)
      expect (drum - rolled).abs() < error and (dial - rolled).abs() < error
    }
  }

  expect seen.size == squares.size
  at_rest = centres(tab, "#slot-0, .hub")
  expect notches_past(at_rest[1], at_rest[0], plan.slots).abs() < error
  expect tab.texts(css("#scene .letter, #scene .inked text")).join("") == plan.filled(letters)
}
