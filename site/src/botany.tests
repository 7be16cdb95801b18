const word_list: Str = embed "words.txt"

test "a word that names a plant grows something like it" {
  expect variety_of("PEAS").form == :pods and variety_of("PEAR").form == :pear
  expect variety_of("POPPY").latin_name.starts_with("Poppia ")
}

test "any other word has a flower of its own" {
  expect flowers.has(variety_of("SPOON").form)
  expect variety_of("SPOON").stems != variety_of("SPOOK").stems
}

// A saved album may hold any text.
test "any text grows a plant that has a name" (word: Text) {
  variety = variety_of(word)
  expect variety.stems.size == 7 and variety.latin_name.contains("ia ")
}

// These aren't coarse words, but they could pass for a plant's Latin name.
const unfit_names = "ANUS GENITALIA LABIA PENIS PUBIS PUDENDA VAGINA VULVA"

test "no listed word's plant has a coarse or obscene word for either of its names" {
  unfit = unfit_names.words().list()
  for word in word_list.words() {
    name = variety_of(word).latin_name.upper_ascii()
    for part in name.words() { expect not unfit.has(part) and not words.is_coarse(part) }
  }
}

test "every plant but LAB's is named after its word, less any last E, I or Y" {
  for word in word_list.words().list().filter(word => word != "LAB") {
    kept = if word[word.size - 1] is 'E' | 'I' | 'Y' { word.size - 1 } else { word.size }
    expect variety_of(word).latin_name.starts_with("{word[..1]}{word[1..kept].lower_ascii()}ia ")
  }
}
