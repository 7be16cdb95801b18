// The picture of the street: what it draws where, and how it scrolls.
import test_tabs { BrowserTab, css, open_tab, wait }
import ./helpers { drive_with, middle, open_game, visit_street }
import ./plans { plans }

with test_tabs

test "the first street has four posters, whose words have holes in them" {
  tab = open_tab("/")
  expect tab.count(css("#scene .heading")) == 4
  expect tab.texts(css("#scene .letter")).join("") == "ASPOPSILPE"
  expect tab.count(css("#scene .hole")) == 8
  expect tab.texts(css(".kerb-number")).join("") == "123456123456123456"
}

test "a hole in the street can be touched, and its letter is pencilled in a full turn away too" {
  tab = open_tab("/")
  tab.click(css("#square-16 .hole"))
  tab.press("a")
  expect tab.texts(css("#scene .hole text")) == ["", "", "", "", "", "A", "A", ""]
}

test "every poster is drawn round its own squares, and every drain cover in its place" {
  set_time_limit(120s)
  tab = open_game()
  tab.set_reduced_motion(true)
  for number, plan in plans {
    visit_street(tab, number + 1)
    pieces = plan.pieces.words().list()
    kerbstones = tab.bounding_boxes(css(".kerbstone"))
    drawn = tab.bounding_boxes(css("#scene rect.border, #scene .drain")).sorted_by(box => box.x)
    expect kerbstones.size == plan.squares().size and drawn.size == pieces.size

    var start = 0
    for i, piece in pieces {
      (first, last) = (kerbstones[start], kerbstones[start + piece.size - 1])
      expect (drawn[i].x - first.x).abs() < 2.0
      expect (drawn[i].x + drawn[i].width - last.x - last.width).abs() < 2.0
      start += piece.size
    }

    expect tab.texts(css(".sheet > li")).map(text => text == "A drain cover")
      == pieces.map(piece => piece == "#")
  }
}

test "a plant comes up in the middle of its own poster" {
  tab = open_game()
  drive_with(tab, "XXXBAX")
  expect (middle(tab, ".plant text") - middle(tab, "#square-11")).abs() < 2.0
}

fn is_on_screen(tab: BrowserTab, selector: Str) -> Bool {
  box = tab.bounding_box(css(selector))
  0.0 <= box.x and box.x + box.width <= 390.0 and 0.0 <= box.y
}

test "on a phone, the street scrolls to the chosen hole, and then follows the steamroller" {
  tab = open_game()
  tab.set_reduced_motion(true)
  tab.resize(390, 700)
  visit_street(tab, 12)
  expect not tab.overflows_horizontally(css("html")) and not is_on_screen(tab, "#square-32")
  tab.click("Poster 7, letter 2")
  expect is_on_screen(tab, "#square-32")
  tab.click("Pull the whistle")
  for _ in 0..3 {
    wait(1500ms)
    expect is_on_screen(tab, ".drum")
  }
}
