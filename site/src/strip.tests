import test_tabs { css, wait }
import ./helpers/player { add_cards, load_deal_1, open_deal_1 }
import ./helpers/recipes { losing }

with test_tabs

test "just the card that a pencil would pull back is marked, until there are no pencils" {
  set_time_limit(120s)
  tab = open_deal_1()
  tab.resize(320, 640)
  expect tab.count(css(".mark, .marked")) == 0

  add_cards(tab, losing)
  turns: List<(Str, Str)> = [
    ("Keep the Key", "first"), ("Half Asleep", "last"), ("Soft Static", "last"),
  ]
  for (title, end) in turns {
    expect tab.count(css(".mark")) == 1 and tab.count(css(".marked")) == 1
    expect tab.is_visible(css(".marked:{end}-child .mark"))
    expect tab.count(css(".marked [aria-label^='{title},']")) == 1
    tab.click("Rewind")
  }

  expect tab.count(css(".cards li")) == 9 and tab.count(css(".mark, .marked")) == 0
}

test "no card is marked during the playback or on the result" {
  set_time_limit(120s)
  tab = load_deal_1(losing)
  expect tab.count(css(".mark")) == 1
  tab.click("Play the tape")
  for _ in 0..6 {
    expect tab.count(css(".cards li")) == 12 and tab.count(css(".mark, .marked")) == 0
    wait(5s)
  }

  expect tab.is_visible("Demo tape: 52") and tab.count(css(".mark, .marked")) == 0
}

test "the mark is under its card at every width, and covers no card, bracket or end" {
  set_time_limit(120s)
  tab = load_deal_1(losing)

  // The marked card is at the left end of a full tape, and then at the right beside an open end.
  for _ in 0..2 {
    for width in [320, 735, 736, 1280] {
      tab.resize(width, 800)
      wait(1s)
      (mark, card) = (tab.bounding_box(css(".mark")), tab.bounding_box(css(".marked")))
      expect mark.width >= 16.0 and card.x <= mark.x and mark.x + mark.width <= card.x + card.width
      others = tab.bounding_boxes(css(".cards .song-card, .brackets li, .slot"))
      expect others.size >= 18 and others.all(other => not other.overlaps(mark))
    }

    tab.click("Rewind")
  }
}
