import test_tabs { BrowserTab, css, wait }
import ./helpers/player {
  add_cards, finish_deal_1, open_deal_1, play_and_skip, shelf_rows, start_retake, tape_titles,
  win_deal_1,
}
import ./helpers/recipes { losing, side_a, side_b, winning }
import ./helpers/saves { Layout, store_tapes }
import ./label { Label }
import ./link
import ./takes { Take }

with test_tabs

test "the sleeve lists both sides, with their tempos, runs and points" {
  tab = finish_deal_1()
  expect tab.texts(css(".tracks-a .track")) == side_a
  expect tab.texts(css(".tracks-b .track")) == side_b
  expect tab.texts(css(".tracks-b .tempo")).join(" ")
    == "60 100 100 160 120 120 100 120 120 140 100 140"
  expect tab.texts(css(".earned")) == ["+6", "+18", "+2", "+6", "+4", "+4", "+12"]
  expect tab.texts(css(".subtotal")) == ["32 points", "20 points"]
  expect tab.texts(css(".sticker text")) == ["52", "Demo"]
  expect tab.texts(css(".footnote")) == ["Deal no. 1 · 0 rewinds"]

  // Side B's last run covers its eighth, ninth and tenth lines, which are 27 apart.
  expect tab.attribute(css(".tracks-b .brace:last-of-type"), "d") == "M 161 195 h 5 v 70 h -5"
}

test "the verdict compares the total with the DJ's" {
  tab = finish_deal_1()
  expect tab.is_visible("Demo tape: 52")
  expect tab.is_visible("32 on side A and 20 on side B. The DJ's 87 wins by 35.")

  expect verdict(87, 87) == "You tied with the DJ."
}

test "a tape that beats the DJ over both sides is Gold" {
  tab = win_deal_1()
  expect tab.is_visible("Gold tape: 106") and tab.texts(css(".sticker text")) == ["106", "Gold"]
  expect tab.is_visible("22 on side A and 84 on side B. You beat the DJ's 87 by 19.")
}

test "the sleeve's dots have the colors of its moods" {
  tab = finish_deal_1()

  // These are Blue, Dreamy, Sunny and Fierce.
  colors = ["#5aa2ee", "#c49af2", "#f7c948", "#f4694f"]
  expect colors.map(fill => tab.count(css(".tracks-a circle[fill='{fill}']"))) == [5, 4, 0, 3]
  expect colors.map(fill => tab.count(css(".tracks-b circle[fill='{fill}']"))) == [2, 1, 4, 5]
}

test "the sunburst has a ray for each song, which is longer for a faster one" {
  tab = finish_deal_1()
  tab.click("Sunburst")
  expect tab.count(css(".art path")) == 24

  // Low Tide is fourth, at 60 BPM, and Engine Fire is sixteenth, at 160.
  expect tab.attribute(css(".art path:nth-of-type(4)"), "d")?.contains(" -57 H") == true
  expect tab.attribute(css(".art path:nth-of-type(16)"), "d")?.contains(" -132 H") == true
}

test "the sleeve is labeled as the player types, and a reload keeps that" {
  tab = finish_deal_1()
  expect tab.texts(css(".sleeve-title")) == ["Keep the Key Mix"]
  tab.type("Title", "Songs <for> the car")
  tab.type("Made for", " Robin ")
  tab.click("Bubbles")
  tab.reload()
  expect tab.texts(css(".sleeve-title, .dedication")) == ["Songs <for> the car", "for Robin"]
  expect tab.count(css(".art circle")) == 24

  tab.type("Title", "   ")
  expect tab.texts(css(".sleeve-title")) == ["Keep the Key Mix"]
}

test "the skyline's buildings are side A's tempos" {
  tab = finish_deal_1()
  for at, tempo in [3, 3, 2, 1, 2, 3, 4, 6, 6, 4, 3, 2] {
    expect tab.attribute(css(".front[x=\"{22 * at - 131}\"]"), "height") == "{20 * tempo}"
  }
}

test "the sleeve downloads as an SVG file, with its title escaped" {
  tab = finish_deal_1()
  tab.type("Title", "R&B <3")
  tab.click("Save the sleeve")
  [file] = tab.downloads() else panic("there should be one download")
  svg = file.body.utf8_lossy()
  expect file.name.ends_with(".svg") and svg.contains(`xmlns="http://www.w3.org/2000/svg"`)
  expect svg.contains("R&amp;B &lt;3") and svg.contains("Last Bus Home")
}

test "a pasted character that an SVG file can't hold is left out of the saved sleeve" {
  set_time_limit(120s)
  tab = finish_deal_1()
  tab.paste("Title", "Road\u{ffff}trip")
  tab.paste("Made for", "Jo\u{fffe}Ann")
  tab.click("Save the sleeve")
  [file] = tab.downloads() else panic("there should be one download")
  expect not file.text().contains("\u{ffff}") and not file.text().contains("\u{fffe}")
  expect file.text().contains(">Road trip<") and file.text().contains(">for Jo Ann<")
}

test "a challenge has the score and a link to the deal, which carries the tape" {
  tab = finish_deal_1()
  tab.type("Title", "Low Tide")
  tab.type("Your name", "Ana")
  tab.click("Challenge a friend")
  copied = tab.copied() else panic("nothing was copied")
  expect copied.starts_with("I scored 52 at Both Sides of the Tape (Deal no. 1). Your turn: http")
  (arrived, label) =
    link.read(1, copied.cut_text("/?deal=1#").1 else "") else panic("the link has no tape")
  expect arrived == Take.of(1, "Ana", 0, losing.moves()) and label == Label { title: "Low Tide" }
  expect (side_a + side_b).all(song => not copied.contains(song))
}

test "listening again plays the whole tape, and comes back to the same sleeve" {
  set_time_limit(120s)
  tab = finish_deal_1()
  tab.type("Title", "Encore")
  tab.click("Listen again")
  wait(26s)
  expect tab.is_visible("Side B, track 12") and tab.texts(css(".cassette .name")) == ["Encore"]
  wait(1s)
  expect tab.is_visible("Demo tape: 52")
}

test "recording over a tape asks first, and the next sleeve says that it's a second take" {
  set_time_limit(120s)
  tab = finish_deal_1()
  tab.click("Record over it")
  tab.click("Keep it")
  expect tab.is_visible("Demo tape: 52")

  start_retake(tab)
  expect tape_titles(tab) == []
  add_cards(tab, losing)
  tab.click("Rewind")
  tab.click("Add to the left end")
  play_and_skip(tab)
  expect tab.texts(css(".tracks-b .track")) == side_b
  expect tab.texts(css(".footnote")) == ["Deal no. 1 · 1 rewind · take 2"]
}

fn challenge(tab: BrowserTab) -> Text {
  tab.click("Challenge a friend")
  copied = tab.copied() else panic("nothing was copied")
  expect link.read(1, copied.cut_text("/?deal=1#").1 else "") is not none
  copied.cut_text(" http").0
}

test "the heading, the shelf and the challenge name a retake, and not a first take" {
  set_time_limit(300s)
  tab = win_deal_1()
  expect tab.texts(css(".notes h2")) == ["Gold tape: 106"]
  expect shelf_rows(tab) == ["Teeth First Mix Deal no. 1 106 Gold"]
  expect challenge(tab) == "I scored 106 at Both Sides of the Tape (Deal no. 1). Your turn:"

  start_retake(tab)
  add_cards(tab, winning, to: 1)
  expect shelf_rows(tab) == ["Lilac Motel Mix Deal no. 1 · take 2 1 of 12"]

  add_cards(tab, winning, from: 1)
  play_and_skip(tab)
  for _ in 0..2 {
    expect tab.texts(css(".notes h2")) == ["Gold tape: 106 (take 2)"]
    expect shelf_rows(tab) == ["Teeth First Mix Deal no. 1 · take 2 106 Gold"]
    expect challenge(tab)
      == "I scored 106 at Both Sides of the Tape (Deal no. 1, take 2). Your turn:"
    tab.reload()
  }
}

test "a tape that another tab records over stops playing" {
  set_time_limit(120s)
  (first, second) = (finish_deal_1(), open_deal_1())
  first.click("Listen again")
  start_retake(second)
  wait(30s)
  expect first.is_visible("Add to the left end")
}

test "a yes that was about one take doesn't erase the next, which another tab has made since" {
  set_time_limit(120s)
  (first, second) = (finish_deal_1(), open_deal_1())
  first.click("Record over it")
  start_retake(second)
  for _ in 0..12 { second.press("right") }
  play_and_skip(second)

  first.click("Record over")
  expect second.texts(css(".footnote")) == ["Deal no. 1 · 0 rewinds · take 2"]
  expect first.is_visible("That tape has changed in another tab, so it was kept.")
}

test "a tape on the last take that can be counted is shown, and can't be recorded over" {
  tab = open_deal_1()
  store_tapes(tab, [losing.tape(retakes: 999_999_999)], layout: each(Layout.all))
  expect tab.texts(css(".footnote")) == ["Deal no. 1 · 0 rewinds · take 1000000000"]
  expect tab.is_disabled("Record over it")
}
