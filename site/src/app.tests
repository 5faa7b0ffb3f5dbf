import test_tabs { css, role, wait }
import ./helpers/people { link_to }
import ./helpers/player {
  add_card, add_cards, add_five, finish_deal_1, hand_titles, open_deal_1, play_and_skip,
  tape_titles,
}
import ./helpers/recipes { level, winning }

with test_tabs

test "the example in README.md runs as it's shown" {
  set_time_limit(120s)
  tab = open_deal_1()
  expect hand_titles(tab) == ["Lilac Motel", "Smoke Signal", "Unsent Letters", "November Again"]
  expect tab.texts(css("#target b")) == ["87"]
  expect List.filled_by(12, at => "{level.title(at)} {level.end(at).name}") == [
    "Unsent Letters right", "Lilac Motel left", "Sleep Walker left", "Smoke Signal right",
    "November Again right", "Low Tide right", "Soft Static left", "Teeth First right",
    "Rain on Tin left", "Wrong Number left", "Riot Diet left", "Beach Radio left",
  ]

  add_cards(tab, level)
  play_and_skip(tab)
  expect tab.texts(css(".run"))
    == ["Build +3", "Build +9", "Build +3", "Mood +2", "Groove +24", "Groove +40", "Build +6"]
  expect tab.is_visible("Silver tape: 87")
    and tab.texts(css(".sleeve-title")) == ["Beach Radio Mix"]
  expect tab.is_visible("17 on side A and 70 on side B. You tied with the DJ.")
}

test "a card shows its front in full, and only the mood of its back" {
  tab = open_deal_1()
  expect hand_titles(tab) == ["Lilac Motel", "Smoke Signal", "Unsent Letters", "November Again"]
  expect tab.texts(css(".hand .bpm")) == ["100", "120", "100", "80"]
  expect tab.texts(css(".hand .range")) == ["80–120", "100–140", "60–100", "120–160"]
  expect tab.count(css(".held:nth-child(2) .lit")) == 4
  expect tab.is_visible("Smoke Signal, Fierce, 120 BPM, with Sunny on its other face")
}

test "cards go on either end, and the hand is refilled" {
  tab = open_deal_1()
  add_five(tab)
  expect tape_titles(tab)
    == ["Low Tide", "November Again", "Lilac Motel", "Smoke Signal", "Teeth First"]
  expect hand_titles(tab) == ["Unsent Letters", "Sleep Walker", "Wrong Number", "Half Asleep"]
}

test "brackets mark side A's runs and side B's hopes" {
  set_time_limit(120s)
  tab = open_deal_1()
  expect tab.texts(css(".points-a")) == ["0 points"]
  add_five(tab)
  expect tab.texts(css(".points-a")) == ["18 points"]
  expect tab.texts(css(".run")) == ["Build +18"]
  expect tab.attribute(css(".run"), "style")?.contains("1 / 5") == true
  expect tab.texts(css(".hope")) == ["Fierce +4?", "Sunny +4?"]
  expect tab.attribute(css(".hope:last-child"), "style")?.contains("4 / 6") == true
}

test "each end says what the chosen card would add there" {
  tab = open_deal_1()
  add_card(tab, "Lilac Motel", "right")
  expect tab.texts(css(".gain")) == ["A +2", "A +3"] and tab.count(css(".hope-gain")) == 0
  tab.click(css(".held:nth-child(3)"))
  expect tab.texts(css(".gain")) == ["A +3", "A +2"]
}

test "each end says what the chosen card's back might add there" {
  tab = open_deal_1()
  add_five(tab)
  tab.click(css(".held:nth-child(3)"))

  // Wrong Number has a Fierce back, and a third of those would raise a hope from 4 to 12.
  expect tab.texts(css(".left .hope-gain")) == ["B +8?"]
  expect tab.texts(css(".right .hope-gain")) == []
}

test "each pencil pulls back the newest card, until there are none" {
  tab = open_deal_1()
  expect tab.is_disabled("Rewind")
  add_five(tab)
  expect tab.texts(css("#progress")) == ["5 of 12 on the tape · 7 still to draw"]
  expect tab.is_visible("Spend a pencil to pull back Teeth First.")
  tab.click("Rewind")
  expect tab.texts(css("[aria-pressed=true] .title")) == ["Teeth First"]
  expect tab.is_visible(role(:img, "2 pencils left")) and tab.count(css(".spent")) == 1
  tab.click("Rewind")
  tab.click("Rewind")
  expect tape_titles(tab) == ["Lilac Motel", "Smoke Signal"] and hand_titles(tab).size == 7
  expect tab.texts(css(".points-a")) == ["3 points"]
  expect tab.texts(css("#progress")) == ["2 of 12 on the tape · 7 still to draw"]
  expect tab.is_disabled("Rewind") and tab.is_visible("No pencils left.")
}

test "the legend gives each kind's points" {
  tab = open_deal_1()
  usual = "2 · 6 · 12 · 20 …"
  expect tab.texts(css(".legend b")) == ["Mood", "Groove", "Fade", "Build"]
  expect tab.texts(css(".ladder")) == [usual, usual, usual, "3 · 9 · 18 · 30 …"]
}

test "a double click adds one card, and spends one pencil" {
  tab = open_deal_1()
  add_five(tab)
  tab.double_click("Add to the left end")
  expect tape_titles(tab).size == 6
  tab.double_click("Rewind")
  expect tape_titles(tab).size == 5
}

// With touch, the player's own result doesn't fit. README.md has that among the known limits.
test "with a mouse, every screen fits a window 320 pixels wide" {
  set_time_limit(120s)
  tab = open_deal_1()
  tab.resize(320, 640)
  for _ in 0..11 {
    expect not tab.overflows_horizontally(css("html"))
    tab.press("right")
  }

  for step in ["Add to the left end", "Play the tape", "Skip to the sleeve", "How to play"] {
    tab.click(step)
    wait(1s)
    expect not tab.overflows_horizontally(css("html"))
  }
}

test "random clicks never break the page, during a game or after one" {
  set_time_limit(300s)
  open_deal_1().run_random_steps(60)
  finish_deal_1().run_random_steps(60)
}

test "random clicks never break the page with friends' tapes on it" {
  set_time_limit(300s)
  tab = finish_deal_1()
  for name in ["Ana", "Cy", ""] { tab.visit(link_to(winning, name)) }
  tab.click("Ana")
  tab.run_random_steps(60)
}
