import random
import test_tabs { BrowserTab, becomes_true, css, wait }
import ./helpers/people { anas_link }
import ./helpers/phone { is_in_sight, open_phone, tap_card }
import ./helpers/player { add_cards, load_deal_1, open_deal_1, tape_titles }
import ./helpers/recipes { level, losing, side_a, side_b }
import ./helpers/saves { store_tapes }

with test_tabs

test "a full tape can still be rewound, and only a full one can be played" {
  set_time_limit(120s)
  tab = open_deal_1()
  add_cards(tab, losing)
  expect tab.is_visible("Play the tape") and not tab.is_visible("Add to the left end")
  tab.click("Rewind")
  expect not tab.is_visible("Play the tape") and tab.is_visible("Add to the left end")
}

test "the tape winds from the left reel to the right one" {
  set_time_limit(120s)
  tab = open_deal_1()
  reels = ["96", "224"].map(x => css(".wound[cx='{x}']"))
  expect reels.map(reel => tab.attribute(reel, "r")) == [some("59"), some("31")]
  add_cards(tab, losing)
  expect reels.map(reel => tab.attribute(reel, "r")) == [some("31"), some("59")]
}

test "no back is on the page until side B plays it" {
  set_time_limit(120s)
  tab = open_deal_1()
  add_cards(tab, losing)
  expect side_b.all(title => not tab.has_text(css("body"), title))
  tab.click("Play the tape")
  wait(13s)
  expect tab.is_visible("And now, side B") and tab.count(css(".unheard")) == 12
  expect side_b.all(title => not tab.has_text(css("body"), title))
  wait(1s)
  expect tab.has_text(css("body"), side_b[0]) and not tab.has_text(css("body"), side_b[1])
}

test "each side scores its runs as they finish" {
  set_time_limit(120s)
  tab = open_deal_1()
  add_cards(tab, losing)
  tab.click("Play the tape")
  wait(500ms)
  expect tape_titles(tab) == side_a and tab.texts(css(".points")) == ["0 points"]
  wait(6s)
  expect tab.texts(css(".run")) == ["Mood +6", "Build +18"]
  expect tab.texts(css(".points")) == ["24 points"]
  expect tab.texts(css(".display h2")) == ["Smoke Signal"]

  wait(18500ms)
  expect tape_titles(tab) == side_b
  expect tab.texts(css(".run")) == ["Mood +4", "Mood +4", "Mood +12"]
  expect tab.texts(css(".points")) == ["20 points"]
}

test "a reload during side A can't get the pencils back" {
  set_time_limit(120s)
  tab = open_deal_1()
  add_cards(tab, losing)
  expect tab.is_visible("Rewind")
  tab.click("Play the tape")
  tab.reload()
  expect not tab.is_visible("Rewind") and not tab.is_visible("Skip to the sleeve")
}

test "leaving for another deal stops the music" {
  set_time_limit(120s)
  tab = open_deal_1()
  add_cards(tab, losing)
  tab.click("Play the tape")
  expect tab.is_visible("Skip to the sleeve")
  tab.click("New deal")
  wait(30s)
  expect tab.is_visible("Add to the left end")
  tab.back()
  expect not tab.is_visible("Skip to the sleeve")
}

fn expect_side_in_sight(tab: BrowserTab, width: Int, height: Int) {
  expect tab.count(css(".cards li")) == 12
  for box in tab.bounding_boxes(css(".letter, .points, .run, .cards li")) {
    expect is_in_sight(box, width, height)
  }
}

test "on a short screen, each side's score is in sight as it's reached, and again at Listen again" {
  set_time_limit(300s)
  (width, height) = each((375, 553), (844, 390), (320, 568))
  tab = open_phone(width, height)
  tab.set_frame_rate(4)
  for at in 0..12 { tap_card(tab, level, at) }
  for control in ["Play the tape", "Listen again"] {
    tab.tap(control)
    expect is_in_sight(tab.bounding_box("Skip to the sleeve"), width, height)
    for (side, points) in [("A", "17 points"), ("B", "70 points")] {
      expect becomes_true(15s, () => tab.texts(css(".letter, .points")) == [side, points])
      expect_side_in_sight(tab, width, height)
    }

    expect becomes_true(15s, () => tab.is_visible("Silver tape: 87"))
  }
}

test "however playback begins, on any screen, it stays in sight and can be skipped" {
  set_time_limit(300s)
  (width, height) = each((320, 480), (568, 320), (740, 360), (844, 390), (1024, 600), (1280, 800))
  var rng = random.new(width)
  tab = open_phone(width, height)
  tab.set_frame_rate(4)
  store_tapes(tab, [level.tape(is_played: false)])
  tab.visit(anas_link())

  for control in ["Play the tape", "Listen again", "Listen"] {
    // The notice of unsaved work takes some of the room, from the time that it's first shown.
    tab.set_storage_full(rng.below(2) == 0)
    if control == "Listen again" { tab.tap("Bubbles") }
    if control == "Listen" { tab.tap("Ana") }
    tab.scroll_by(css("main"), 0.0, F64(rng.below(1000)))
    wait(1s)
    tab.tap(control)
    for _ in 0..9 {
      expect_side_in_sight(tab, width, height)
      wait(2800ms)
    }

    expect tab.texts(css(".letter")) == ["B"]
    if rng.below(2) == 0 { tab.tap("Skip to the sleeve") } else { tab.press("enter") }
    expect tab.is_visible("Save the sleeve")
  }
}

test "a double click on Play doesn't skip, though Skip comes up under the pointer" {
  set_time_limit(120s)
  tab = load_deal_1(level)
  tab.resize(568, 320)
  tab.double_click("Play the tape")
  expect tab.is_visible("Skip to the sleeve")
}
