// The game's word list. No poster has fewer than three letters or more than five, so nor does it.

const list: Str = embed "words.txt"
const known = Set.of(list.words().list())

pub const count = known.size

pub fn is_word(text: Str) -> Bool { known.has(text) }
