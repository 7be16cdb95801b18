import ./words as word_list

test "the stock has at least 500 words, each given once, and all of them count" {
  expect words.size >= 500 and words.size == entries.size
  expect words.filter(word => not word_list.is_listed(word)).join(" ") == ""
}

test "each word has a clue of its own, which doesn't contain it even inside another word" {
  expect clue_for("SNAIL") == "It carries its house about"
  expect Set.of(words.map(word => clue_for(word).upper_ascii())).size == words.size
  expect words.filter(word => clue_for(word).upper_ascii().contains(word)).join(" ") == ""
}

test "no word is the plural of another" {
  var plurals =
    "MICE LICE DICE GEESE TEETH FEET OXEN MEN WOMEN PENCE".words().list().map(it => "{it}")
  for word in words {
    stem = word[..word.size - 1]
    plurals.extend(["{word}S", "{word}ES", "{stem}IES", "{stem}VES"])
  }

  expect plurals.filter(plural => clues.has(plural)).join(" ") == ""
}

// A clue wraps to the width of its word on the sheet, which a long word would stick out of.
test "a short word's clue has no long words" {
  for word in words {
    expect clue_for(word).words().list().all(part => part.size <= 2 * word.size + 2)
  }
}
