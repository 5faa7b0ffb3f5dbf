import test_tabs { css }
import ./helpers/people { anas_link, link_to, open_as, sealed_lines }
import ./helpers/player { finish_deal_1, open_deal_1, shelf_rows, win_deal_1 }
import ./helpers/recipes { rewound, winning }
import ./helpers/saves { all_stored, older_friends_list, store_all, store_tape_texts, store_tapes }
import ./label { Label }
import ./library

with test_tabs

test "a deal that hasn't been begun isn't on the shelf" {
  set_time_limit(120s)
  tab = open_deal_1()
  tab.click("Shelf")
  expect tab.is_visible("Nothing here yet. A tape is kept from its first card on.")
}

test "the shelf has finished and unfinished tapes, newest first, and opens them" {
  set_time_limit(120s)
  tab = win_deal_1()
  tab.type("Title", "First try")
  tab.visit("/?deal=2")
  tab.click("Add to the left end")
  tab.click("Shelf")
  expect tab.texts(css(".spine small")) == ["Deal no. 2", "Deal no. 1"]
  expect tab.texts(css(".standing")) == ["1 of 12", "106 Gold"]

  tab.click(css(".spine b", text: "First try"))
  expect tab.address() == "/?deal=1" and tab.is_visible("Gold tape: 106")
  expect tab.count(css(".spine")) == 0
}

test "a retake of a daily deal fits its spine on a small phone" {
  set_time_limit(120s)
  tab = open_deal_1()
  store_tapes(tab, [Mixtape(20271228, [], Label {}, 11)])
  tab.resize(320, 640)
  tab.click("Shelf")
  expect tab.texts(css(".spine small")) == ["Daily, Dec 28, 2027 · take 12"]
  (spine, name) = (tab.bounding_box(css(".spine")), tab.bounding_box(css(".spine small")))
  expect name.y + name.height <= spine.y + spine.height
}

test "the shelf says when an earlier release's list is damaged" {
  set_time_limit(120s)
  notice = "Something that was saved here is damaged, and has been set aside."
  tab = finish_deal_1(layout: :older)
  tab.click("Shelf")
  expect not tab.is_visible(notice)
  tab.store(:local, "tapes", `{"tapes": [{"number": 1}, {"number": "two"}]}`)
  expect tab.is_visible(notice) and tab.texts(css(".spine small")) == ["Deal no. 1"]
  tab.store(:local, "tapes", `{"tapes": [{"numb`)
  tab.reload()
  tab.click("Shelf")
  expect tab.is_visible(notice) and tab.count(css(".spine")) == 0
}

test "of two saved tapes for one deal, the shelf has the one that opens, and the other is kept" {
  set_time_limit(120s)
  tab = open_deal_1()
  (first, second) = (`{"number":1,"label":{"title":"One"}}`, `{"number":1,"label":{"title":"Two"}}`)
  store_tape_texts(tab, [(1, first), (1, second)], layout: :older)
  tab.click("Add to the left end")
  tab.click("Shelf")
  expect tab.texts(css(".words b")) == ["One"]
  expect tab.is_visible("Something that was saved here is damaged, and has been set aside.")
  expect library.read(tab.stored(:local, "tapes") else "")?.set_aside == [second]
}

test "a deal with a friend's tape is on the shelf before it's begun, and only once after" {
  set_time_limit(120s)
  tab = open_as("Ben", [anas_link()])
  tab.reload()
  expect shelf_rows(tab) == ["Blank tape Deal no. 1 1 from a friend 0 of 12"]

  tab.press("right")
  for name in ["Ana", "Cy", "Di"] { tab.visit(link_to(winning, name, number: 7)) }
  tab.visit("/?deal=4711")
  tab.press("right")
  expect shelf_rows(tab) == [
    "Blank tape Deal no. 7 3 from friends 0 of 12",
    "Bad Penny Mix Deal no. 4711 1 of 12",
    "Lilac Motel Mix Deal no. 1 1 from a friend 1 of 12",
  ]

  tab.click("Shelf")
  tab.click(css(".spine small", text: "Deal no. 7"))
  expect tab.address() == "/?deal=7" and sealed_lines(tab).size == 3
}

test "a friend's damaged tape is reported, takes no other with it, and outlasts the next save" {
  set_time_limit(120s)
  notice = "Something that was saved here is damaged, and has been set aside."
  tab = open_as("Ben", ["/?deal=1"])
  older = older_friends_list([("Cy", rewound), ("Ana", winning)])
  tab.store(:local, "friends", older.replace(`"rewind",`, ""))
  tab.visit(link_to(winning, "Di"))
  expect sealed_lines(tab) == ["Ana scored 106", "Di scored 106"]
  expect tab.stored(:local, "friends")?.contains("Cy") == true
  tab.click("Shelf")
  expect tab.is_visible(notice)

  store_all(tab, all_stored(open_as("Di", [])))
  tab.store(:local, "friends", `{"tapes": [[{"numb`)
  tab.reload()
  tab.click("Shelf")
  expect tab.is_visible(notice) and tab.count(css(".spine")) == 0
  tab.visit(anas_link())
  expect sealed_lines(tab) == ["Ana scored 106"]
  expect tab.stored(:local, "friends.unread") == `{"tapes": [[{"numb`
}

test "a friend's damaged note is reported, and is kept aside when their link brings the tape back" {
  set_time_limit(120s)
  tab = open_as("Ben", [link_to(rewound, "Cy"), anas_link()])
  [anas, cys, _] = tab.stored_keys(:local).sorted_by(key => not key.ends_with("Ana"))
    else panic("each tape has a key")
  damaged = [Text(`{"sent":{"numb`), all_stored(tab)[anas]]
  for text in damaged {
    tab.store(:local, cys, text)
    expect sealed_lines(tab) == ["Ana scored 106"]
    tab.visit(link_to(rewound, "Cy"))
  }

  tab.reload()
  expect sealed_lines(tab) == ["Ana scored 106", "Cy scored 48"]
  expect all_stored(tab).filter((key, _) => key.contains("unread")).values() == damaged
  tab.click("Shelf")
  expect tab.is_visible("Something that was saved here is damaged, and has been set aside.")
}

test "a retake of a daily deal with friends' tapes fits its spine on a small phone" {
  set_time_limit(120s)
  tab = open_as("Ben", ["Ana", "Cy"].map(name => link_to(winning, name, number: 20271228)))
  store_tapes(tab, [Mixtape(20271228, [], Label {}, 11)])
  tab.resize(320, 640)
  tab.click("Shelf")
  (spine, count) = (tab.bounding_box(css(".spine")), tab.bounding_box(css(".from-friends")))
  expect spine.y <= tab.bounding_box(css(".words b")).y
  expect count.y + count.height <= spine.y + spine.height
}
