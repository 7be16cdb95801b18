// The bench, with text of any size. test/large_text.sh runs these again with text of 24 pixels.
import test_tabs { css }
import ./helpers { drum_letters, open_game }

with test_tabs

// A click goes to a key's middle, and fails if something else lies over that.
test "each key types its own letter, and none starts a drive" {
  set_time_limit(120s)
  (width, height) = each((900, 700), (860, 700), (920, 700), (1024, 700), (390, 800))
  tab = open_game(each("/", "/?lane=stiff-7"))
  tab.set_reduced_motion(true)
  tab.resize(width, height)
  for letters in "POIUYTREWQLKJHGFDSAMNBVCXZ".bytes.chunks(drum_letters(tab).size) {
    for letter in letters { tab.click(css(".keyboard button", text: "{Char(letter)}")) }
    expect drum_letters(tab).starts_with(letters.utf8_lossy())
    expect tab.is_visible("Pull the whistle")
  }
}
