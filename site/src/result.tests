import test_tabs { css }
import ./player { finish_deal_1, side_a, side_b }

with test_tabs

test "the sleeve lists both sides, with their tempos, runs and points" {
  tab = finish_deal_1()
  expect tab.texts(css(".tracks-a .track")) == side_a
  expect tab.texts(css(".tracks-b .track")) == side_b
  expect tab.texts(css(".tracks-b .tempo")).join(" ")
    == "60 100 100 160 120 120 100 120 120 140 100 140"
  expect tab.texts(css(".earned")) == ["+6", "+18", "+2", "+6", "+4", "+4", "+12"]
  expect tab.texts(css(".subtotal")) == ["32 points", "20 points"]
  expect tab.texts(css(".sticker text")) == ["52", "Demo"]
  expect tab.texts(css(".footnote")) == ["Deal no. 1 · 0 rewinds"]

  // Side B's last run covers its eighth, ninth and tenth lines, which are 27 apart.
  expect tab.attribute(css(".tracks-b .brace:last-of-type"), "d") == "M 161 195 h 5 v 70 h -5"
}

test "the verdict compares the total with the DJ's" {
  tab = finish_deal_1()
  expect tab.is_visible("Demo tape: 52")
  expect tab.is_visible("32 on side A and 20 on side B. The DJ's 87 wins by 35.")
  expect verdict(90, 87) == "You beat the DJ's 87 by 3."
  expect verdict(87, 87) == "You tied with the DJ."
}

test "the sleeve is labeled as the player types, and a reload keeps that" {
  tab = finish_deal_1()
  expect tab.texts(css(".sleeve-title")) == ["Keep the Key Mix"]
  tab.type("Title", "Songs <for> the car")
  tab.type("Made for", " Robin ")
  tab.click("Bubbles")
  tab.reload()
  expect tab.texts(css(".sleeve-title, .dedication")) == ["Songs <for> the car", "for Robin"]
  expect tab.count(css(".art circle")) == 24

  tab.type("Title", "   ")
  expect tab.texts(css(".sleeve-title")) == ["Keep the Key Mix"]
}

test "the skyline's buildings are side A's tempos" {
  tab = finish_deal_1()
  for at, tempo in [3, 3, 2, 1, 2, 3, 4, 6, 6, 4, 3, 2] {
    expect tab.attribute(css(".front[x=\"{22 * at - 131}\"]"), "height") == "{20 * tempo}"
  }
}
