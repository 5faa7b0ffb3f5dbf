import messages
import test_tabs { css, open_tab, role }
import ./helpers/player {
  add_card, add_five, finish_deal_1, hand_titles, open_deal_1, play_and_skip, start_retake,
  tape_titles,
}
import ./helpers/saves { Layout }

with test_tabs

test "a reload keeps the tape and the hand, and doesn't give back a pencil" {
  tab = open_deal_1()
  add_five(tab)
  tab.click("Rewind")
  before = hand_titles(tab)
  tab.reload()
  expect tape_titles(tab) == ["Low Tide", "November Again", "Lilac Motel", "Smoke Signal"]
  expect hand_titles(tab) == before and tab.is_visible(role(:img, "2 pencils left"))
}

test "a new deal leaves the old tape to come back to" {
  tab = open_deal_1()
  add_card(tab, "Smoke Signal", "left")
  tab.click("New deal")
  expect tab.address() != "/?deal=1" and tape_titles(tab) == []
  tab.back()
  expect tab.is_visible("Deal no. 1") and tape_titles(tab) == ["Smoke Signal"]
}

test "the page opens on the day's deal, and so does a link that names none"
    with Intl = messages.English {} {
  tab = open_tab("/")
  name = "Daily, {locale.date(time.date(Clock.now()))}"
  expect tab.texts(css("#deal-name")) == [name] and tab.count(role(:alert)) == 0
  for address in ["/?deal=abc", "/?deal=0", "/?deal=100000000"] {
    tab.visit(address)
    expect tab.texts(css("#deal-name")) == [name] and tab.count(role(:alert)) == 1
  }

  tab.visit("/?deal=20270108")
  expect tab.texts(css("#deal-name")) == ["Daily, Jan 8, 2027"]
  tab.click("Today")
  expect tab.texts(css("#deal-name")) == [name]
}

// The other pins run as native code, and this one checks the page's JavaScript against them.
test "a link gives the cards and the score to beat that it always has" {
  (linked, titles, target) = each(
    (4711, "Bad Penny/Low Tide/Your Old Coat/Teeth First", 82),
    (20270108, "Last Bus Home/Lemon Soda/Windows Down/Iron Tango", 122),
    (99_999_999, "Wrong Number/Smoke Signal/Bad Penny/Half Asleep", 81),
  )
  tab = open_tab("/?deal={linked}")
  expect hand_titles(tab).join("/") == titles and tab.texts(css("#target b")) == ["{target}"]
}

// Most tests finish only deal 1, and so wouldn't notice a change that went to the wrong tape.
test "a label and a retake go to the tape that's on the table" {
  set_time_limit(120s)
  tab = finish_deal_1(layout: each(Layout.all))
  tab.visit("/?deal=4711")
  for _ in 0..12 { tab.press("right") }
  play_and_skip(tab)
  tab.type("Title", "Second")
  expect tab.texts(css(".sleeve-title")) == ["Second"]
  start_retake(tab)
  expect tape_titles(tab) == []

  tab.visit("/?deal=1")
  expect tab.texts(css(".sleeve-title")) == ["Keep the Key Mix"]
  expect tab.is_visible("Demo tape: 52") and tab.is_visible("Deal no. 1 · 0 rewinds")
}
