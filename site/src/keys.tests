import test_tabs { css }
import ./helpers/player { finish_deal_1, open_deal_1, tape_titles }

with test_tabs

test "numbers pick, arrows add and R rewinds" {
  tab = open_deal_1()
  for key in ["3", "right", "2", "left", "9", "right"] { tab.press(key) }
  expect tape_titles(tab) == ["Smoke Signal", "Unsent Letters", "Lilac Motel"]
  tab.press("r")
  tab.press("left")
  expect tape_titles(tab) == ["Lilac Motel", "Smoke Signal", "Unsent Letters"]
}

test "a key that's held down adds only one card" {
  tab = open_deal_1()
  tab.key_down("right")
  for _ in 0..3 { tab.key_repeat("right") }
  tab.key_up("right")
  expect tape_titles(tab) == ["Lilac Motel"]
}

test "extra presses don't overfill the tape, and Enter then plays it" {
  set_time_limit(120s)
  tab = open_deal_1()
  for _ in 0..14 { tab.press("right") }
  expect tape_titles(tab).size == 12
  tab.press("enter")
  expect tab.is_visible("Side A, track 1")
}

test "keys make no moves behind the help" {
  tab = open_deal_1()
  tab.click("How to play")
  expect tab.is_visible("Add the card to the left end")
  tab.press("left")
  tab.press("escape")
  expect tape_titles(tab) == [] and tab.count(css("dialog")) == 0
}

test "on a finished tape, the arrows move between the tabs" {
  tab = finish_deal_1()
  tab.press_in("Your tape", "right")
  expect tab.attribute("The DJ's tape", "aria-selected") == "true"
}
