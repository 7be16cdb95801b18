import json

const high_street: List<Text> = ["PEAS", "POPPY", "BASIL", "PEAR"]

test "a clue that's asked for again, or in another street, doesn't lower the prize" {
  var progress = Progress()
  for poster in [0, 1, 0, 1] { progress.take_clue("High Street", poster) }
  progress.record_drive("High Street", high_street, true)
  progress.record_drive("Potting Lane", ["WORM", "APPLE", "GROW", "LEMON"], true)
  expect progress.visit("High Street").prize == :second
  expect progress.visit("Potting Lane").prize == :first
}

test "a word that one drive prints twice gets one packet, and a weed or a blank gets none" {
  var progress = Progress()
  progress.record_drive("High Street", ["PEAS", "PXAS", "PEAR", "PEAS", "PE_S", ""], false)
  expect progress.album == ["PEAS", "PEAR"] and not progress.is_won("High Street")
}

test "a save is still read when its album has a word that has since left the list" {
  var progress = json.decode<Progress>(
    `{"street":"Potting Lane","visits":{"High Street":{"prize":"second"}},"album":["ZZZ","PEAS"]}`
  )
  progress.record_drive("High Street", high_street, true)
  expect progress.street == "Potting Lane" and progress.visit("High Street").prize == :second
  expect progress.album == ["ZZZ", "PEAS", "POPPY", "BASIL", "PEAR"]
}
