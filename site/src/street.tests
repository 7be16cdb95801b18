// The town has no drain covers at a street's ends or side by side, so this street has both.
fn odd_street() -> Street {
  Street("Odd Street", "PEA", [
    :drain,
    :poster("PEp", "Vim"),
    :drain,
    :drain,
    :poster("peaS", "In a pod"),
    :poster("eaR", "Of corn"),
    :drain,
  ])
}

test "each poster keeps its clue, and starts where the poster or drain cover before it ends" {
  expect odd_street().posters == [
    Poster { start: 1, end: 4, clue: "Vim" },
    Poster { start: 6, end: 10, clue: "In a pod" },
    Poster { start: 10, end: 13, clue: "Of corn" },
  ]
  expect odd_street().road.squares.size == 14 and odd_street().drain_count() == 4
}
