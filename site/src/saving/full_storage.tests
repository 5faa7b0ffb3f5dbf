// What becomes of work that couldn't be saved.
import test_tabs { BrowserTab, css, open_tab, role, wait }
import ../helpers/people {
  anas_label, anas_link, friends_listed, link_to, open_as, remove_friend, sealed_lines, standings,
}
import ../helpers/player {
  add_card, finish_deal_1, hand_titles, open_deal_1, play, says_not_saved, tape_titles, warnings,
  win_deal_1,
}
import ../helpers/recipes { level, other_winner, rewound, winning }
import ../helpers/saves {
  all_stored, older_friends_list, saved_library, saved_older, store_all, store_tapes,
}
import ../label { Label }
import ../library { Mixtape }

with test_tabs

test "the game goes on when nothing can be saved" {
  tab = open_deal_1()
  tab.set_storage_full(true)
  add_card(tab, "Smoke Signal", "left")
  add_card(tab, "Lilac Motel", "left")
  expect tape_titles(tab) == ["Lilac Motel", "Smoke Signal"]
}

// Lilac Motel is saved and Smoke Signal isn't, and there's room again.
fn fail_to_save() -> BrowserTab {
  tab = open_deal_1()
  add_card(tab, "Lilac Motel", "right")
  tab.set_storage_full(true)
  add_card(tab, "Smoke Signal", "right")
  expect says_not_saved(tab)
  tab.set_storage_full(false)
  tab
}

test "after a failed save, the next move saves it all, and keeps another tab's tape" {
  (first, second) = (fail_to_save(), open_tab("/?deal=4711"))
  add_card(second, "Low Tide", "left")
  add_card(first, "November Again", "left")
  expect not says_not_saved(first) and first.count(css("[data-kind]")) == 0

  for tab in [first, second] { tab.reload() }
  expect tape_titles(first) == ["November Again", "Lilac Motel", "Smoke Signal"]
  expect tape_titles(second) == ["Low Tide"]
}

test "a tape that another tab has saved stands, and the tab that couldn't save says so" {
  (first, second) = (fail_to_save(), open_deal_1())
  expect tape_titles(second) == ["Lilac Motel"]
  add_card(second, "Unsent Letters", "left")
  add_card(first, "November Again", "left")
  expect first.texts(css("[data-kind=warning]")) == [
    "Another tab has saved a tape (Deal no. 1), so your unsaved changes to it here were dropped. ×",
  ]
  expect not says_not_saved(first)

  for _ in 0..2 {
    for tab in [first, second] {
      expect tape_titles(tab) == ["November Again", "Unsent Letters", "Lilac Motel"]
      expect hand_titles(tab).has("Smoke Signal") and tab.is_visible(role(:img, "3 pencils left"))
      tab.reload()
    }
  }
}

test "a tab says at once that its changes were dropped, clear of the notice on a phone" {
  set_time_limit(120s)
  (first, second) = (fail_to_save(), open_deal_1())
  first.resize(320, 640)

  // A card of another deal stays unsaved, and so the notice stays too.
  first.set_storage_full(true)
  first.click("New deal")
  first.press("left")
  first.back()
  first.set_storage_full(false)
  second.press("left")
  expect tape_titles(first) == ["Smoke Signal", "Lilac Motel"]
  expect not first.bounding_box(css(".toast")).overlaps(first.bounding_box(css("#unsaved")))
}

test "a tab that missed another's save still erases none of it as it catches up" {
  (deal, titles, drops) = each((1, "Unsent Letters", 1), (2, "Lilac Motel/Smoke Signal", 0))
  tab = fail_to_save()
  tab.click("New deal")
  tab.set_storage_full(true)
  tab.press("left")
  tab.set_storage_full(false)
  store_tapes(tab, [Mixtape(deal, [:add(2, :left)], Label {}, 0)], is_heard: false)
  tab.store(:local, "tapes", `{"tapes":[{"number":0}]}`, is_heard: false)
  tab.press("left")
  expect tab.count(css("[data-kind=warning]")) == drops

  tab.reload()
  expect tape_titles(tab).size == 2
  tab.back()
  expect tape_titles(tab).join("/") == titles
  expect saved_library(tab).tape(deal).moves == [:add(2, :left)]
  expect saved_older(tab).set_aside == [`{"number":0}`]
}

test "unsaved work outlasts a storage that's been cleared or damaged meanwhile" {
  left_there: Text? = each(none, some(`{"tapes": [{"numb`))
  tab = fail_to_save()
  store_all(tab, all_stored(open_as("Di", [])))
  tab.store(:local, "tapes", left_there)
  tab.press("left")
  expect not says_not_saved(tab) and tab.count(css("[data-kind]")) == 0
  tab.reload()
  expect tape_titles(tab) == ["Unsent Letters", "Lilac Motel", "Smoke Signal"]
  expect tab.stored(:local, "tapes.unread") == left_there
}

test "the notice goes at the next move, even if the sound's switch couldn't be saved either" {
  set_time_limit(120s)
  tab = fail_to_save()
  tab.set_storage_full(true)
  tab.click("Sound")
  tab.set_storage_full(false)
  tab.click("Add to the left end")
  expect not says_not_saved(tab)
}

test "a friend's tape drops no unsaved moves, whichever tab opens its link" {
  first = open_deal_1()
  first.press("right")
  first.set_storage_full(true)
  first.press("right")
  expect says_not_saved(first)
  first.set_storage_full(false)

  second = if each(true, false) { open_tab(anas_link()) } else { first }
  second.visit(anas_link())
  expect says_not_saved(first) and sealed_lines(first) == ["Ana scored 106"]
  first.press("2")
  first.press("left")
  expect warnings(first) == [] and not says_not_saved(first)
  for _ in 0..2 {
    for tab in [first, second] {
      expect tape_titles(tab) == ["November Again", "Lilac Motel", "Smoke Signal"]
      expect sealed_lines(tab) == ["Ana scored 106"]
      tab.reload()
    }
  }
}

// Cy's tape is saved and Ana's isn't, and there's room again.
fn fail_to_keep() -> BrowserTab {
  tab = open_as("Ben", [link_to(rewound, "Cy")])
  tab.set_storage_full(true)
  tab.visit(anas_link())
  expect says_not_saved(tab) and sealed_lines(tab) == ["Cy scored 48", "Ana scored 106"]
  tab.set_storage_full(false)
  tab
}

test "a tape that couldn't be kept is saved by the next move, with one that another tab has kept" {
  tab = fail_to_keep()
  wait(1s)
  theirs = open_as("Di", [])
  store_all(theirs, all_stored(tab))
  theirs.visit(link_to(other_winner, "Ed"))
  store_all(tab, all_stored(theirs), is_heard: each(true, false))
  tab.press("right")
  expect not says_not_saved(tab)
  tab.reload()
  expect sealed_lines(tab) == ["Cy scored 48", "Ana scored 106", "Ed scored 106"]
}

test "a tape that couldn't be kept outlasts a storage that's been cleared or damaged meanwhile" {
  left_there: Text? = each(none, some(`{"tapes": [[{"numb`))
  tab = fail_to_keep()
  store_all(tab, all_stored(open_as("Di", [])))
  tab.store(:local, "friends", left_there)
  tab.press("right")
  tab.reload()
  expect sealed_lines(tab) == ["Ana scored 106"]
  expect tab.stored(:local, "friends.unread") == left_there
}

test "a name that couldn't be saved is saved with the next label" {
  tab = win_deal_1()
  tab.set_storage_full(true)
  tab.type("Your name", "Ana")
  expect says_not_saved(tab) and tab.value("Your name") == "Ana"
  tab.set_storage_full(false)
  tab.click("Bubbles")
  expect not says_not_saved(tab)
  tab.reload()
  expect tab.value("Your name") == "Ana"
}

test "a link that changes nothing isn't said to be unsaved" {
  tab = win_deal_1()
  tab.set_storage_full(true)
  tab.visit(link_to(winning, ""))
  expect not says_not_saved(tab) and tab.count(css(".standings")) == 0

  kept = open_as("Ben", [anas_link()])
  kept.set_storage_full(true)
  kept.visit(anas_link())
  expect not says_not_saved(kept)
}

test "giving a name doesn't save an unsaved title, and choosing a cover does" {
  first = open_deal_1()
  play(first, level)
  first.set_storage_full(true)
  first.type("Title", "Late Bus")
  first.set_storage_full(false)
  first.type("Your name", "Ben")
  second = open_deal_1()
  expect says_not_saved(first) and second.value("Your name") == "Ben"
  expect second.texts(css(".sleeve-title")) == ["Beach Radio Mix"]

  first.click("Bubbles")
  expect not says_not_saved(first) and second.texts(css(".sleeve-title")) == ["Late Bus"]
}

test "opening a link saves the friend's tape, and not an unsaved name" {
  first = open_deal_1()
  play(first, level)
  first.set_storage_full(true)
  first.type("Your name", "Ben")
  first.set_storage_full(false)
  first.visit(anas_link())
  second = open_deal_1()
  expect says_not_saved(first) and second.value("Your name") == ""
  expect standings(second) == ["1 Ana 106", "2 You 87", "2 The DJ 87"]
}

test "nothing is said when only the sound's switch couldn't be saved" {
  set_time_limit(120s)
  tab = open_tab("/?deal=1")
  add_card(tab, "Lilac Motel", "right")
  tab.set_storage_full(true)
  tab.click("Sound")
  expect tab.attribute("Sound", "aria-pressed") == "false"
  expect not says_not_saved(tab) and warnings(tab) == []
}

test "a removal that wasn't saved is undone by the tape's link, which puts it back in its place" {
  tab = win_deal_1()
  tab.store(:local, "friends", older_friends_list([("Ana", winning), ("Cy", winning)]))
  tab.set_storage_full(true)
  remove_friend(tab, "Ana")
  expect says_not_saved(tab) and friends_listed(tab) == ["Cy"]
  tab.visit(link_to(winning, "Ana", label: anas_label))
  expect says_not_saved(tab) and friends_listed(tab) == ["Cy", "Ana"]
  tab.visit(link_to(winning, "Ana"))
  expect not says_not_saved(tab) and friends_listed(tab) == ["Ana", "Cy"]
}

test "deals that were begun while nothing could be saved keep their order as they're saved" {
  set_time_limit(120s)
  tab = finish_deal_1()
  tab.set_storage_full(true)
  var begun = List<Int>()
  for _ in 0..4 {
    tab.click("New deal")
    tab.press("right")
    begun.push(tab.address().cut('=').1?.to_int() else panic("it has no deal"))
  }

  tab.set_storage_full(false)
  tab.back()
  tab.press("right")
  expect saved_library(tab).tapes.map(tape => Int(tape.number)) == [1] + begun
  for at, number in begun {
    expect tab.stored(:local, "tape/{number}")?.starts_with("\{\"place\":{at + 2},") == true
  }
}
