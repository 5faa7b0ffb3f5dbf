import test_tabs { css }
import ./helpers/people { anas_link, link_to, open_as, sealed_lines }
import ./helpers/player { open_deal_1, shelf_rows, win_deal_1 }
import ./helpers/recipes { winning }
import ./helpers/saves { store_tapes }
import ./label { Label }

with test_tabs

test "a deal that hasn't been begun isn't on the shelf" {
  set_time_limit(120s)
  tab = open_deal_1()
  tab.click("Shelf")
  expect tab.is_visible("Nothing here yet. A tape is kept from its first card on.")
}

test "the shelf has finished and unfinished tapes, newest first, and opens them" {
  set_time_limit(120s)
  tab = win_deal_1()
  tab.type("Title", "First try")
  tab.visit("/?deal=2")
  tab.click("Add to the left end")
  tab.click("Shelf")
  expect tab.texts(css(".spine small")) == ["Deal no. 2", "Deal no. 1"]
  expect tab.texts(css(".standing")) == ["1 of 12", "106 Gold"]

  tab.click(css(".spine b", text: "First try"))
  expect tab.address() == "/?deal=1" and tab.is_visible("Gold tape: 106")
  expect tab.count(css(".spine")) == 0
}

test "a retake of a daily deal fits its spine on a small phone" {
  set_time_limit(120s)
  tab = open_deal_1()
  store_tapes(tab, [Mixtape(20271228, [], Label {}, 11)])
  tab.resize(320, 640)
  tab.click("Shelf")
  expect tab.texts(css(".spine small")) == ["Daily, Dec 28, 2027 · take 12"]
  (spine, name) = (tab.bounding_box(css(".spine")), tab.bounding_box(css(".spine small")))
  expect name.y + name.height <= spine.y + spine.height
}

test "a deal with a friend's tape is on the shelf before it's begun, and only once after" {
  set_time_limit(120s)
  tab = open_as("Ben", [anas_link()])
  tab.reload()
  expect shelf_rows(tab) == ["Blank tape Deal no. 1 1 from a friend 0 of 12"]

  tab.press("right")
  for name in ["Ana", "Cy", "Di"] { tab.visit(link_to(winning, name, number: 7)) }
  tab.visit("/?deal=4711")
  tab.press("right")
  expect shelf_rows(tab) == [
    "Blank tape Deal no. 7 3 from friends 0 of 12",
    "Bad Penny Mix Deal no. 4711 1 of 12",
    "Lilac Motel Mix Deal no. 1 1 from a friend 1 of 12",
  ]

  tab.click("Shelf")
  tab.click(css(".spine small", text: "Deal no. 7"))
  expect tab.address() == "/?deal=7" and sealed_lines(tab).size == 3
}

test "deals that have only friends' tapes top the shelf, until they're begun" {
  set_time_limit(120s)
  links = [link_to(winning, "Ana", number: 2), link_to(winning, "Ana", number: 4711)]
  tab = open_as("Ben", links)
  for (deal, from_the_top) in [(1, [4711, 2, 1]), (4711, [2, 4711, 1])] {
    tab.visit("/?deal={deal}")
    tab.press("right")
    tab.click("Shelf")
    expect tab.texts(css(".spine small:not(.from-friends)"))
      == from_the_top.map(number => "Deal no. {number}")
    tab.click("Close")
  }
}

test "a retake of a daily deal with friends' tapes fits its spine on a small phone" {
  set_time_limit(120s)
  tab = open_as("Ben", ["Ana", "Cy"].map(name => link_to(winning, name, number: 20271228)))
  store_tapes(tab, [Mixtape(20271228, [], Label {}, 11)])
  tab.resize(320, 640)
  tab.click("Shelf")
  (spine, count) = (tab.bounding_box(css(".spine")), tab.bounding_box(css(".from-friends")))
  expect spine.y <= tab.bounding_box(css(".words b")).y
  expect count.y + count.height <= spine.y + spine.height
}
