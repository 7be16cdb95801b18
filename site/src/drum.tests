expect spell(Drum.empty(6).slots) == "______"

test "setting a slot replaces its letter, and leaves the others" {
  var drum = Drum.spelled("PE__AR", 6)
  drum.set(0, 'T')
  drum.set(5, none)
  expect spell(drum.slots) == "TE__A_"
}

test "damaged text still makes a drum of the right size" {
  expect spell(Drum.spelled("Pe?", 6).slots) == "P_____"
  expect spell(Drum.spelled("ABCDEFGH", 6).slots) == "ABCDEF"
}

test "a drum is read back as it was written" (first: Letter?, rest: List<Letter?>) {
  var letters = copy rest
  letters.push(first)
  expect Drum.spelled(spell(letters), letters.size).slots == letters
}
