test "a word that names a plant grows something like it" {
  expect variety_of("PEAS").form == :pods and variety_of("PEAR").form == :pear
  expect variety_of("POPPY").latin_name.starts_with("Poppia ")
}

test "any other word has a flower of its own" {
  expect flowers.has(variety_of("SPOON").form)
  expect variety_of("SPOON").stems != variety_of("SPOOK").stems
}

// A saved album may hold any text.
test "any text grows a plant that has a name" (word: Text) {
  variety = variety_of(word)
  expect variety.stems.size == 7 and variety.latin_name.contains("ia ")
}
