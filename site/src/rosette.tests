// Clues, and the rosette that they leave a street with.
import test_tabs { css }
import ./helpers { clues_read, drive_with, open_game, rosettes, visit_street }

with test_tabs

test "each clue stays with its poster, even after a reload, and lowers the prize" {
  (taken, prize) = each((0, "1st"), (1, "2nd"), (2, "2nd"), (3, "3rd"))
  tab = open_game()
  for poster in 2..2 + taken { tab.click("Clue for poster {poster}") }
  tab.reload()
  clues: List<Text> = ["Red flower of the cornfield", "The herb in pesto", "The partridge's tree"]
  expect clues_read(tab) == clues[..taken]
  drive_with(tab, "PEYBAR")
  expect rosettes(tab) == [prize]
  tab.click("Next street")
  expect clues_read(tab).is_empty()
}

test "a rosette outlasts any clues and weeds that come after it" {
  tab = open_game()
  drive_with(tab, "PEYBAR")
  tab.click("Clue for poster 1")
  drive_with(tab, "XXXXXX")
  drive_with(tab, "PEYBAT")
  expect rosettes(tab) == ["1st"]
}

test "each street's rosette goes by its own clues" {
  set_time_limit(60s)
  tab = open_game()
  for poster in 1..=3 { tab.click("Clue for poster {poster}") }
  visit_street(tab, 10)
  tab.click("Clue for poster 5")
  expect clues_read(tab) == ["Its branch means peace"]
  drive_with(tab, "PRIROOLI")
  expect rosettes(tab) == ["2nd"]
  visit_street(tab, 1)
  drive_with(tab, "PEYBAL")
  tab.reload()
  tab.click(css("#directory"))
  expect rosettes(tab, within: "dialog") == ["3rd", "2nd"]
  expect rosettes(tab, within: "#street-9") == ["2nd"]
}
