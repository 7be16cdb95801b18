import ./town

expect Lane { grade: :stiff, number: 42 }.name() == "Stiff Lane 42"
expect Lane { grade: :middling, number: 999 }.slug() == "middling-999"

// No two lanes can share a name, and so a place in the save, since each name leads back to its own.
test "every lane is found again by its name and by its address" {
  for grade in Grade.all {
    for number in 1..=999 {
      lane = Lane { grade, number }
      expect Lane.named(lane.name()) == lane and Lane.from_slug(lane.slug()) == lane
    }
  }
}

test "no street in the town has a lane's name, not even Potting Lane" {
  for street in town.streets { expect Lane.named(street.name) is none }
}

test "an address with no such grade or number names no lane" {
  slug =
    each("", "gentle", "gentle-", "gentle-0", "gentle-1000", "gentle--1", "gentle-1-2", "steep-1")
  expect Lane.from_slug(slug) is none
}

test "only a whole number from 1 to 999 is a lane's number" {
  expect number_in("1") == 1 and number_in("999") == 999 and number_in(" 042 ") == 42
  text = each("0", "1000", "2.5", "abc", "", " ", "-1", "1e2", "4 2", "7x", "0x10", "9".repeat(30))
  expect number_in(text) is none
}
