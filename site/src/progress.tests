const high_street: List<Text> = ["PEAS", "POPPY", "BASIL", "PEAR"]

test "a clue that's asked for again, or in another street, doesn't lower the prize" {
  var progress = Progress {}
  for poster in [0, 1, 0, 1] { progress.take_clue("High Street", poster) }
  progress.record_drive("High Street", high_street, true)
  progress.record_drive("Potting Lane", ["WORM", "APPLE", "GROW", "LEMON"], true)
  expect progress.visit("High Street").prize == :second
  expect progress.visit("Potting Lane").prize == :first
}
