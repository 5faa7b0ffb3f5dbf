// Saves that can't be read, or that break the rules.
import json
import test_tabs { css }
import ../game { Move }
import ../helpers/people { anas_link, friends_listed, link_to, open_as, sealed_lines }
import ../helpers/player {
  add_card, finish_deal_1, open_deal_1, says_not_saved, shelf_rows, tape_titles,
}
import ../helpers/recipes { level, losing, rewound, winning }
import ../helpers/saves {
  Layout, all_stored, cut_short, older_friends_list, saved_library, saved_older, store_all,
  store_tape_texts, store_tapes,
}
import ../label { Label }
import ../library { Mixtape }

with test_tabs

const notice = "Something that was saved here is damaged, and has been set aside."

test "saved moves that break the rules are skipped" {
  tab = open_deal_1()
  moves: List<Move> = [:flip, :add(9, :left), :add(1, :left), :add(1, :right)]
  store_tapes(tab, [Mixtape(1, moves, Label {}, 0)], layout: each(Layout.all))
  expect tape_titles(tab) == ["Smoke Signal"]
}

test "a damaged tape is reported, and kept aside as its deal starts afresh" {
  set_time_limit(120s)
  damaged = each(`{"place":1,"tape":{"numb`, `{"place":1,"tape":{"number":2}}`)
  tab = open_deal_1()
  tab.store(:local, "tape/1", damaged)
  expect shelf_rows(tab) == []
  tab.press("right")
  tab.reload()
  expect tape_titles(tab) == ["Lilac Motel"] and tab.stored(:local, "tape/unread/1") == damaged
  tab.click("Shelf")
  expect tab.is_visible(notice)
}

test "a damaged tape isn't written over until there's room to keep it aside" {
  tab = open_deal_1()
  add_card(tab, "Lilac Motel", "right")
  damaged = cut_short(tab, "tape/1")
  tab.set_storage_full(true)
  tab.reload()
  add_card(tab, "Smoke Signal", "right")
  expect says_not_saved(tab) and tab.stored(:local, "tape/1") == damaged

  tab.set_storage_full(false)
  add_card(tab, "November Again", "left")
  expect not says_not_saved(tab)
  tab.reload()
  expect tape_titles(tab) == ["November Again", "Smoke Signal"]
  expect tab.stored(:local, "tape/unread/1") == damaged
}

test "a damaged tape's deal goes back to where an earlier release left it" {
  set_time_limit(120s)
  tab = open_deal_1()
  store_tapes(tab, [level.tape(label: Label { title: "Late Bus" })], layout: :older)
  tab.type("Title", "Early Bus")
  _ = cut_short(tab, "tape/1")
  tab.reload()
  expect shelf_rows(tab) == ["Late Bus Deal no. 1 87 Silver"]
  tab.click("Shelf")
  expect tab.is_visible(notice)
}

test "a saved count of takes that no play could reach is treated as damage" {
  (count, layout) = (each("9223372036854775807", "-5"), each(Layout.all))
  tab = finish_deal_1(layout: layout)
  damaged = `{"number":1,"retakes":` + count + `,"moves":[{"add":[0,"left"]}]}`
  store_tape_texts(tab, [(1, damaged)], layout: layout)
  expect tape_titles(tab) == []
  tab.press("right")
  expect match layout {
    :filed => tab.stored(:local, "tape/unread/1")?.contains(damaged) == true
    :older => saved_older(tab).set_aside == [damaged]
  }
}

test "a friend's damaged tape is reported, and is kept aside when their link brings it back" {
  set_time_limit(120s)
  tab = open_as("Ben", [link_to(rewound, "Cy"), anas_link()])
  [anas, cys, _] = tab.stored_keys(:local).sorted_by(key => not key.ends_with("Ana"))
    else panic("each tape has a key")
  damaged = [Text(`{"sent":{"numb`), all_stored(tab)[anas]]
  for text in damaged {
    tab.store(:local, cys, text)
    expect sealed_lines(tab) == ["Ana scored 106"]
    tab.visit(link_to(rewound, "Cy"))
  }

  tab.reload()
  expect sealed_lines(tab) == ["Ana scored 106", "Cy scored 48"]
  expect all_stored(tab).filter((key, _) => key.contains("unread")).values() == damaged
  tab.click("Shelf")
  expect tab.is_visible(notice)
}

test "a damaged tape in an earlier release's list takes no other with it, and isn't erased by the next save" {
  tab = open_deal_1()
  damaged = `{"number":2,"moves":[{"add":[99,"left"]}]}`
  store_tape_texts(tab, [(1, json.encode(losing.tape())), (2, damaged)], layout: :older)
  expect tab.is_visible("Demo tape: 52")

  tab.visit("/?deal=2")
  expect tape_titles(tab) == []
  tab.click("Add to the left end")
  tab.visit("/?deal=1")
  expect tab.is_visible("Demo tape: 52")
  expect saved_library(tab).tapes.map(tape => Int(tape.number)) == [1, 2]
  expect saved_older(tab).set_aside == [damaged]
}

test "an earlier release's list that can't be split into tapes is kept aside at the next save" {
  tab = open_deal_1()
  broken_off = `{"tapes": [{"number": 1}, {"numb`
  tab.store(:local, "tapes", broken_off)
  tab.reload()
  add_card(tab, "Smoke Signal", "left")
  tab.reload()
  expect tape_titles(tab) == ["Smoke Signal"] and tab.stored(:local, "tapes.unread") == broken_off
}

test "the shelf says when an earlier release's list is damaged" {
  set_time_limit(120s)
  tab = finish_deal_1(layout: :older)
  tab.click("Shelf")
  expect not tab.is_visible(notice)
  tab.store(:local, "tapes", `{"tapes": [{"number": 1}, {"number": "two"}]}`)
  expect tab.is_visible(notice) and tab.texts(css(".spine small")) == ["Deal no. 1"]
  tab.store(:local, "tapes", `{"tapes": [{"numb`)
  tab.reload()
  tab.click("Shelf")
  expect tab.is_visible(notice) and tab.count(css(".spine")) == 0
}

test "of two tapes for one deal in an earlier release's list, the first opens, and the other is kept" {
  set_time_limit(120s)
  tab = open_deal_1()
  (first, second) = (`{"number":1,"label":{"title":"One"}}`, `{"number":1,"label":{"title":"Two"}}`)
  store_tape_texts(tab, [(1, first), (1, second)], layout: :older)
  tab.click("Add to the left end")
  tab.click("Shelf")
  expect tab.texts(css(".words b")) == ["One"]
  expect tab.is_visible(notice)
  expect saved_older(tab).set_aside == [second]
}

test "a damaged tape in an earlier release's list of friends' is reported, and costs no other" {
  set_time_limit(120s)
  tab = open_as("Ben", ["/?deal=1"])
  older = older_friends_list([("Cy", rewound), ("Ana", winning)])
  tab.store(:local, "friends", older.replace(`"rewind",`, ""))
  tab.visit(link_to(winning, "Di"))
  expect sealed_lines(tab) == ["Ana scored 106", "Di scored 106"]
  expect tab.stored(:local, "friends")?.contains("Cy") == true
  tab.click("Shelf")
  expect tab.is_visible(notice)

  store_all(tab, all_stored(open_as("Di", [])))
  tab.store(:local, "friends", `{"tapes": [[{"numb`)
  tab.reload()
  tab.click("Shelf")
  expect tab.is_visible(notice) and tab.count(css(".spine")) == 0
  tab.visit(anas_link())
  expect sealed_lines(tab) == ["Ana scored 106"]
  expect tab.stored(:local, "friends.unread") == `{"tapes": [[{"numb`
}

test "a list that's damaged while the page is open is shown until it has been kept aside" {
  set_time_limit(120s)
  tab = finish_deal_1(layout: :older)
  tab.store(:local, "friends", older_friends_list([("Cy", winning)]))
  for key in ["tapes", "friends"] { _ = cut_short(tab, key) }
  expect tab.is_visible("Demo tape: 52") and friends_listed(tab) == ["Cy"]
  tab.visit(anas_link())
  expect friends_listed(tab) == ["Cy", "Ana"]
  tab.visit(anas_link())
  expect friends_listed(tab) == ["Ana"]
  tab.click("New deal")
  tab.press("right")
  tab.back()
  expect tape_titles(tab) == [] and sealed_lines(tab) == ["Ana scored 106"]
}
