import ./drum { spell }

test "the drum turns over printed letters too, and only inks the holes" {
  road = Road { squares: [:hole, :printed('X'), :hole, :hole, :hole], drum_size: 3 }
  expect spell(road.roll(Drum.spelled("ABC", 3))) == "AXCAB"
  expect spell(road.roll(Drum.spelled("_BC", 3))) == "_XC_B"
  expect road.reach(0) == [0, 3] and road.reach(1) == [4] and road.reach(2) == [2]
}

test "a drain cover skips exactly one letter" {
  road = Road { squares: [:hole, :drain, :hole, :hole, :drain, :hole], drum_size: 4 }
  expect spell(road.roll(Drum.spelled("ABCD", 4))) == "A_CD_B"
  expect road.reach(0) == [0] and road.reach(1) == [5]
}
