// The everyday words that the lanes' answers come from. Each line of stock.txt has a word and its
// clue, or else is a heading.

const list: Str = embed "stock.txt"
const entries = list.lines().filter(line => not line.is_blank() and not line.starts_with("#"))
const clues = Map.of(entries, split_entry)

pub const words: List<Text> = clues.keys()

fn split_entry(entry: Str) -> (Text, Text) {
  (word, some(clue)) = entry.cut(' ') else panic("a stock word has no clue")
  (word, clue)
}

pub fn clue_for(word: Str) -> Str {
  from constants

  clues.get(word) else panic("a word isn't in the stock")
}
