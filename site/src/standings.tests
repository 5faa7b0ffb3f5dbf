import test_tabs { BrowserTab, css, wait }
import ./helpers/people { anas_link, link_to, open_as, remove_friend, sealed_lines, standings }
import ./helpers/player { load_deal_1, play, start_retake, shelf_rows, tape_titles, win_deal_1 }
import ./helpers/recipes { level, other_winner, rewound, winning }
import ./label { Label }

with test_tabs

test "there are standings only after the player's take, and only with a friend's tape" {
  tab = win_deal_1()
  expect tab.count(css(".standings")) == 0
  tab.visit(link_to(rewound, "Cy"))
  expect standings(tab) == ["1 You 106", "2 The DJ 87", "3 Cy 48"]

  sealed = open_as("Ben", [anas_link()])
  expect sealed_lines(sealed).size == 1 and sealed.count(css(".standings")) == 0
}

test "equal totals share a place, and a retake has none" {
  set_time_limit(120s)
  tab = open_as("Ben", [anas_link()])
  play(tab, level)
  expect tab.texts(css(".notes h2")) == ["Silver tape: 87"]
  expect standings(tab) == ["1 Ana 106", "2 You 87", "2 The DJ 87"]

  tab.visit(link_to(rewound, ""))
  tab.visit(link_to(other_winner, "Cy"))
  tab.visit(link_to(winning, "Ana", retakes: 1))
  expect standings(tab)
    == ["1 Ana 106", "1 Cy 106", "3 You 87", "3 The DJ 87", "5 A friend 48", "Ana (take 2) 106"]
  expect shelf_rows(tab) == ["Beach Radio Mix Deal no. 1 4 from friends 87 Silver"]
}

// Ben has played the level tape against Ana's, and has labeled his.
fn after_ana() -> BrowserTab {
  tab = open_as("Ben", [anas_link()])
  play(tab, level)
  tab.type("Title", "Mine")
  tab.click("Bubbles")
  tab
}

fn cover_words(tab: BrowserTab) -> List<Text> {
  tab.texts(css(".sleeve-title, .dedication, .sticker text, .sender"))
}

const anas_side_a: List<Text> = [
  "Teeth First", "Smoke Signal", "Keep the Key", "Riot Diet", "Wrong Number", "Low Tide",
  "November Again", "Lilac Motel", "Sleep Walker", "Unsent Letters", "Soft Static", "Rain on Tin",
]

const anas_side_b: List<Text> = [
  "Platform Nine", "Peach Season", "Neon Tears", "Easy Does It", "Night Swim", "Bad Penny",
  "Wolf at Noon", "Red Light Run", "Engine Fire", "Spit & Sparks", "Windows Down", "Hey, Marisol!",
]

test "a friend's sleeve and sides are as they made them, and the player's own is as it was left" {
  tab = after_ana()
  tab.click("Ana")
  expect cover_words(tab) == ["夏 & <Rain> 100%", "for Ben", "106", "Gold", "from Ana"]
  expect tab.count(css(".art path")) == 24 and tab.texts(css(".track")) == anas_side_a + anas_side_b
  expect tab.texts(css(".notes h2, #verdict"))
    == ["Gold tape: 106", "22 on side A and 84 on side B. They beat the DJ's 87 by 19."]
  expect tab.is_visible("Ana's tape") and tape_titles(tab) == anas_side_a + anas_side_b
  expect tab.texts(css(".points")) == ["22 points", "84 points"]
  expect tab.texts(css(".run b")) == tab.texts(css(".earned"))
  expect tab.texts(css(".run b")) == win_deal_1().texts(css(".run b"))
  expect standings(tab) == ["1 Ana 106", "2 You 87", "2 The DJ 87"]
  expect tab.count(css("input, .segmented")) == 0 and not tab.is_visible("Record over it")

  tab.click(each("Back to mine", "You"))
  expect cover_words(tab) == ["Mine", "a mix in two directions", "87", "Silver"]
  expect tab.count(css(".art circle")) == 24 and tab.value("Title") == "Mine"
  expect tab.is_visible("Record over it") and tab.is_visible("Your tape")
}

test "listening to a friend's tape plays their songs, and comes back to their sleeve" {
  set_time_limit(120s)
  tab = after_ana()
  tab.click("Ana")
  tab.click("Listen")
  expect tab.texts(css(".cassette .name")) == ["夏 & <Rain> 100%"]
  var heard = List<Text>()
  while tab.is_visible("Skip to the sleeve") {
    title = tab.texts(css(".display h2"))[0]
    if heard.last() != title { heard.push(title) }
    wait(500ms)
  }

  expect heard == anas_side_a + ["And now, side B"] + anas_side_b and tab.is_visible("from Ana")
}

test "a friend's sleeve is the one that's saved" {
  set_time_limit(120s)
  tab = after_ana()
  tab.click("Ana")
  tab.click("Save the sleeve")
  [file] = tab.downloads() else panic("there should be one download")
  for words in ["夏 &amp; &lt;Rain&gt; 100%", "for Ben", "from Ana", "106", "Platform Nine"] {
    expect file.text().contains(">{words}<")
  }
}

fn after_four_friends() -> BrowserTab {
  tab = after_ana()
  for address in [
    link_to(rewound, ""),
    link_to(other_winner, "Cy"),
    link_to(winning, "Ana", retakes: 1),
  ] {
    tab.visit(address)
  }

  tab
}

test "each row opens its own tape, and a link that's sent again changes only its label" {
  tab = after_four_friends()
  tab.click("A friend")
  expect tab.texts(css(".footnote, .sticker text")) == ["Deal no. 1 · 1 rewind", "48", "Demo"]
  tab.click("Ana (take 2)")
  expect tab.texts(css(".footnote, .notes h2"))
    == ["Deal no. 1 · 0 rewinds · take 2", "Gold tape: 106 (take 2)"]

  before = standings(tab)
  tab.visit(link_to(other_winner, "Cy", label: Label { title: "Late Bus" }))
  tab.click("Cy")
  expect standings(tab) == before and tab.texts(css(".sleeve-title")) == ["Late Bus"]
  expect tab.texts(css(".subtotal")) == ["30 points", "76 points"]
}

test "a friend's tape is removed after a yes, and only its link brings it back" {
  tab = after_four_friends()
  before = standings(tab)
  tab.click("A friend")
  tab.click("Remove it")
  tab.click("Keep it")
  expect standings(tab) == before and tab.is_visible("from A friend")

  tab.click("Remove it")
  tab.click("Remove")
  expect tab.is_visible("Silver tape: 87")
  for step in 0..3 {
    expect standings(tab) == before.filter(row => row != "5 A friend 48")
    if step == 0 { tab.reload() } else { tab.back() }
  }

  tab.visit(link_to(rewound, ""))
  expect standings(tab) == before and tab.is_visible("Silver tape: 87")
}

test "recording over seals friends' tapes again, and the player's retake has no place" {
  set_time_limit(120s)
  tab = after_four_friends()
  remove_friend(tab, "A friend")
  start_retake(tab)
  expect sealed_lines(tab) == ["Ana scored 106", "Cy scored 106", "Ana scored 106 (take 2)"]
  expect tab.count(css(".standings, #sleeve, #sealed button")) == 0

  play(tab, winning)
  expect tab.texts(css(".notes h2")) == ["Gold tape: 106 (take 2)"]
  expect standings(tab)
    == ["1 Ana 106", "1 Cy 106", "3 The DJ 87", "You (take 2) 106", "Ana (take 2) 106"]
}

test "a friend's tape stops playing if another tab removes it, or seals it by recording over" {
  (first, second) = (after_ana(), open_as("Ben", ["/?deal=1"]))
  first.click("Ana")
  first.click("Listen")
  is_removed = each(true, false)
  if is_removed { remove_friend(second, "Ana") } else { start_retake(second) }
  expect not first.is_visible("Skip to the sleeve") and not first.screen().contains("<Rain>")
  expect first.is_visible(if is_removed { "Silver tape: 87" } else { "Ana scored 106" })
}

test "a yes removes the tape that it was about, though another tab has removed an earlier one" {
  (first, second) = (after_four_friends(), open_as("Ben", ["/?deal=1"]))
  first.click("A friend")
  first.click("Remove it")
  remove_friend(second, "Ana")
  first.click("Remove")
  for tab in [first, second] {
    expect standings(tab) == ["1 Cy 106", "2 You 87", "2 The DJ 87", "Ana (take 2) 106"]
  }
}

test "a friend can be chosen, left and removed by the keyboard" {
  tab = after_ana()
  tab.reload()
  tab.press("tab")
  expect tab.is_focused(css(".standings"))
  for key in ["tab", "enter"] { tab.press(key) }
  expect tab.is_visible("from Ana")
  for control in ["Listen", "Save the sleeve", "Back to mine"] {
    tab.press("tab")
    expect tab.is_focused(control)
  }

  tab.press("enter")
  expect tab.is_visible("Silver tape: 87")
  for key in ["tab", "tab", "space", "tab", "tab", "tab", "tab", "enter"] { tab.press(key) }
  tab.press_in("Remove", "enter")
  tab.press("tab")
  expect tab.count(css(".standings")) == 0 and tab.is_focused("Title")
}

fn expect_to_fit(tab: BrowserTab) {
  wait(1s)
  for box in ["html", ".standings", "#sealed", "dialog[open]"] {
    if tab.count(css(box)) > 0 { expect not tab.overflows_horizontally(css(box)) }
  }
}

test "the longest names arrive whole, and with a mouse, thirty friends fit 320 pixels" {
  set_time_limit(300s)
  (summer, wide) = ("夏".repeat(24), "W".repeat(24))
  sender = load_deal_1(rewound, is_played: true)
  for field in ["Title", "Made for", "Your name"] { sender.paste(field, summer) }
  sender.click("Challenge a friend")
  address = "/?{(sender.copied() else "").cut('?').1 else ""}"
  expect address.size - "/".size <= 500

  tab = open_as("Ben", [address, link_to(level, wide, retakes: 11)])
  tab.resize(320, 640)
  for at in 3..=30 { tab.visit(link_to(winning, "Friend {at}")) }
  expect sealed_lines(tab).size == 30 and sealed_lines(tab)[0] == "{summer} scored 48"
  expect tab.bounding_box(css("#sealed")).height < 100.0
  expect_to_fit(tab)

  play(tab, level)
  expect standings(tab)[28..]
    == ["29 You 87", "29 The DJ 87", "31 {summer} 48", "{wide} (take 12) 87"]
  expect_to_fit(tab)
  tab.scroll_by(css(".case"), 0.0, 200.0)
  wait(1s)
  expect tab.bounding_box(css("#sleeve")).y < 0.0
  tab.click(summer)
  wait(1s)
  expect tab.bounding_box(css("#sleeve")).y >= -1.0
  expect cover_words(tab) == [summer, "for {summer}", "48", "Demo", "from {summer}"]
  for control in ["{wide} (take 12)", "Remove it", "Keep it", "How to play"] {
    tab.click(control)
    expect_to_fit(tab)
  }

  expect tab.is_visible("A friend's tape is sealed")
}
