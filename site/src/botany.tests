test "a word that names a plant grows something like it" {
  expect variety_of("PEAS").form == :pods and variety_of("PEAR").form == :pear
  expect variety_of("POPPY").latin_name.starts_with("Poppia ")
}

test "any other word has a flower of its own" {
  expect flowers.has(variety_of("SPOON").form)
  expect variety_of("SPOON").stems != variety_of("SPOOK").stems
}
