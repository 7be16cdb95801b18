// The bench, with text of any size. test/large_text.sh and slow/every_text_size.sh make it larger.
// The first of those picks two tests, by "own letter" and "ten slots" in their names.
import test_tabs { BoundingBox, BrowserTab, css }
import ./helpers {
  SavedVisit, drive_with, drum_letters, open_game, open_saved_game, save_with, visit_street,
  visits_to,
}

with test_tabs

// A click goes to a key's middle, and fails if something else lies over that.
test "each key types its own letter, and none starts a drive" {
  set_time_limit(120s)
  (width, height) = each((900, 700), (860, 700), (920, 700), (1024, 700), (390, 800))
  tab = open_game(each("/", "/?lane=stiff-7"))
  tab.set_reduced_motion(true)
  tab.resize(width, height)
  for letters in "POIUYTREWQLKJHGFDSAMNBVCXZ".bytes.chunks(drum_letters(tab).size) {
    for letter in letters { tab.click(css(".keyboard button", text: "{Char(letter)}")) }
    expect drum_letters(tab).starts_with(letters.utf8_lossy())
    expect tab.is_visible("Pull the whistle")
  }
}

// The slots are round, or else in a row, so two may overlap at their boxes' corners and not meet.
fn do_slots_meet(a: BoundingBox, b: BoundingBox) -> Bool {
  (across, down) = (a.x - b.x, a.y - b.y)
  (across * across + down * down).sqrt() < a.width
}

fn expect_nothing_covered(tab: BrowserTab) {
  slots = tab.bounding_boxes(css(".spoke button"))
  others = tab.bounding_boxes(css(".bench button:not(.spoke *)"))
  for i, slot in slots {
    expect not slots[..i].any(other => do_slots_meet(slot, other))
  }

  for i, box in others {
    expect not (slots + others[..i]).any(other => other.overlaps(box))
  }

  expect (slots + others).all(box => box.x >= 0.0 and box.width >= 24.0 and box.height >= 24.0)

  // The whistle's label takes its clicks too, so it mustn't stick out.
  expect not tab.overflows_horizontally(css(".whistle"))
  expect not tab.overflows_horizontally(css("html"))
}

fn expect_nothing_covered_at_any_width(tab: BrowserTab) {
  tab.set_reduced_motion(true)

  // The first height makes the window upright, and the second turns it sideways.
  for height in [1500, 350] {
    for width in 360..=1440 by 30 {
      tab.resize(width, height)
      expect_nothing_covered(tab)
    }
  }
}

test "in a window of any width, nothing on the first street's bench covers anything else" {
  set_time_limit(120s)
  expect_nothing_covered_at_any_width(open_game())
}

test "nothing on the bench is covered with ten slots of Ws, some clues open and a large album" {
  set_time_limit(120s)
  visits = visits_to(["The Grand Avenue"], SavedVisit { letters: "WWWWWWWWWW", clues: [0, 2, 3] })
  album = List<Text>.filled(1000, "PEAS")
  tab = open_saved_game(save_with(street: "The Grand Avenue", visits: visits, album: album))
  expect drum_letters(tab) == "WWWWWWWWWW"
  expect_nothing_covered_at_any_width(tab)
}

test "nothing on the bench is covered with nine slots and a button for the next street" {
  set_time_limit(480s)
  tab = open_game()
  visit_street(tab, 11)
  drive_with(tab, "PYSORNPLE")
  expect tab.is_visible("Next street")
  expect_nothing_covered_at_any_width(tab)
}
