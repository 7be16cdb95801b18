// Opening a lane by its address, and keeping the address in step.
import test_tabs { BrowserTab, css, open_blank_tab, role }
import ./helpers {
  clues_read, drive_with, drum_letters, nameplate, open_game, plant_labels, rosettes, sheet_letters,
  type_letters, visit_street,
}

with test_tabs

fn layout(tab: BrowserTab) -> Text {
  pieces =
    tab.texts(css(".sheet > li")).map(text => if text == "A drain cover" { "#" } else { "P" })
  pieces.join("")
}

test "a lane's address shows a friend the same lane, with none of the sender's progress" {
  set_time_limit(240s)
  tab = open_game("/?lane=stiff-42")
  for poster in [1, 4, 7] { tab.click("Clue for poster {poster}") }
  type_letters(tab, "SO")
  expect tab.address() == "/?lane=stiff-42"

  friend = open_blank_tab(browser: "friend")
  friend.store(:local, "progress", `{"street":"Potting Lane"}`)
  friend.visit(tab.address())
  expect nameplate(friend) == "Stiff Lane 42" and drum_letters(friend) == "__________"
  expect sheet_letters(friend) == "_T_R_" + "__V_" + "_TIC_" + "_X_" + "_LO__" + "S___P" + "_L_U_"
  expect layout(friend) == "PP#P#PPPP" and layout(tab) == layout(friend)
  expect clues_read(friend).is_empty()

  tab.reload()
  expect drum_letters(tab) == "SO________"
  expect clues_read(tab)
    == ["The bird that brings babies", "It chops the logs", "White powder for baking"]
  drive_with(tab, "SOORKWAMEF")
  expect rosettes(tab) == ["3rd"]

  tab.visit("/?lane=gentle-42")
  expect nameplate(tab) == "Gentle Lane 42" and drum_letters(tab) == "______"
  expect clues_read(tab).is_empty() and rosettes(tab).is_empty() and plant_labels(tab).is_empty()
}

test "the plain address resumes the last street or lane, and then names it if it's a lane" {
  tab = open_game("/?lane=middling-3")
  tab.visit("/")
  expect nameplate(tab) == "Middling Lane 3" and tab.address() == "/?lane=middling-3"
  visit_street(tab, 2)
  expect tab.address() == "/"
  tab.reload()
  expect nameplate(tab) == "Potting Lane" and tab.address() == "/"
  expect not tab.has_text(css("body"), "no such lane")
}

test "an address for a lane that doesn't exist resumes the last street, and says so" {
  tab = open_game()
  tab.press("p")
  tab.visit("/?lane={each("gentle-1000", "gentle-0", "steep-1", "stiff", "")}")
  expect nameplate(tab) == "High Street" and drum_letters(tab) == "P_____" and tab.address() == "/"
  expect tab.texts(role(:alert)) == ["There's no such lane."]
  tab.click("Dismiss")
  expect not tab.has_text(css("body"), "no such lane")
}

test "such an address resumes the last lane too, and its message goes when the player moves on" {
  tab = open_game("/?lane=stiff-7")
  tab.visit("/?lane=stiff-1000")
  expect nameplate(tab) == "Stiff Lane 7" and tab.address() == "/?lane=stiff-7"
  expect tab.texts(role(:alert)) == ["There's no such lane."]
  visit_street(tab, 1)
  expect not tab.has_text(css("body"), "no such lane")
}

test "a lane's number may have zeros before it, and moving about adds nothing to the history" {
  set_time_limit(60s)
  tab = open_game("/?lane=gentle-5")
  tab.visit("/?lane=stiff-042")
  expect nameplate(tab) == "Stiff Lane 42" and tab.address() == "/?lane=stiff-42"
  tab.click(css("#directory"))
  tab.type("Gentle lane number", " 007 ")
  tab.press("enter")
  expect nameplate(tab) == "Gentle Lane 7"
  visit_street(tab, 2)
  expect nameplate(tab) == "Potting Lane"
  tab.back()
  expect nameplate(tab) == "Gentle Lane 5" and tab.address() == "/?lane=gentle-5"
}
