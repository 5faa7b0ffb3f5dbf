import test_tabs { css, role }
import ./deck { deal }
import ./dj
import ./helpers/player { finish_deal_1, open_deal_1, tape_titles }
import ./helpers/recipes { side_a, side_b }

with test_tabs

test "the tally has both sides, and each card's tab has the mood of its other face" {
  tab = finish_deal_1()
  expect tape_titles(tab) == side_a + side_b
  expect tab.texts(css(".points")) == ["32 points", "20 points"]
  expect tab.texts(css(".run"))
    == ["Mood +6", "Build +18", "Mood +2", "Mood +6", "Mood +4", "Mood +4", "Mood +12"]
  expect tab.is_visible(role(:img, "Keep the Key, Blue, 100 BPM, with Fierce on its other face"))
  expect tab.is_visible(role(:img, "Last Bus Home, Blue, 60 BPM, with Dreamy on its other face"))
}

test "the score to beat is that of the DJ's tape, which can be seen afterward" {
  theirs = dj.play(deal(1))
  expect open_deal_1().texts(css("#target b")) == ["{theirs.points()}"]
  tab = finish_deal_1()
  tab.click("The DJ's tape")
  expect tape_titles(tab) == (theirs.a.songs + theirs.b.songs).map(song => song.title)
  expect tab.texts(css(".points")) == ["{theirs.a.points()} points", "{theirs.b.points()} points"]
}
