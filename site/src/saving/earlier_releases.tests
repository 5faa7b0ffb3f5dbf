// Playing on top of the lists that earlier releases saved, which a tab may still be running.
import test_tabs { BrowserTab, css }
import ../helpers/people { anas_label, anas_link, link_to, open_as, remove_friend, sealed_lines }
import ../helpers/player { open_deal_1, shelf_rows, start_retake, tape_titles, win_deal_1 }
import ../helpers/recipes { level, winning }
import ../helpers/saves { older_friends_list, saved_library, store_tape_texts, store_tapes }
import ../label { Label }
import ../library { Mixtape }

with test_tabs

// These three texts are just as the last release that kept one list of each saved them.
const older_tapes = `{"tapes":[{"number":1,"moves":[{"add":[2,"right"]},{"add":[0,"left"]},`
  + `{"add":[4,"left"]},{"add":[1,"right"]},{"add":[3,"right"]},{"add":[6,"right"]},`
  + `{"add":[9,"left"]},{"add":[5,"right"]},{"add":[11,"left"]},{"add":[7,"left"]},`
  + `{"add":[10,"left"]},{"add":[14,"left"]},"flip"],`
  + `"label":{"title":"Late Bus","recipient":"","cover":"skyline"},"retakes":0},`
  + `{"number":2,"moves":[{"add":[0,"right"]}],`
  + `"label":{"title":"","recipient":"","cover":"skyline"},"retakes":0}],"set_aside":[]}`

const older_friends =
  `{"tapes":[[{"number":1,"name":"Ana","retakes":0,"moves":[{"add":[0,"right"]},`
    + `{"add":[4,"right"]},{"add":[3,"left"]},{"add":[6,"left"]},{"add":[7,"left"]},`
    + `{"add":[2,"right"]},{"add":[9,"right"]},{"add":[10,"left"]},{"add":[11,"right"]},`
    + `{"add":[12,"left"]},{"add":[1,"left"]},{"add":[5,"left"]},"flip"]},`
    + `{"title":"","recipient":"","cover":"skyline"}]],"set_aside":[]}`

const older_name = `"Ben"`

test "what an earlier release saved is all there, and keeps its order as tapes change" {
  set_time_limit(120s)
  tab = open_as("Ben", [])
  tab.store(:local, "tapes", older_tapes)
  tab.store(:local, "friends", older_friends)
  tab.store(:local, "name", older_name)
  tab.visit("/?deal=1")
  rows: List<Text> = [
    "Iron Tango Mix Deal no. 2 1 of 12",
    "Late Bus Deal no. 1 1 from a friend 87 Silver",
  ]
  expect shelf_rows(tab) == rows and tab.value("Your name") == "Ben"

  for deal in [4711, 7, 4711] {
    tab.visit("/?deal={deal}")
    tab.press("right")
  }

  tab.visit("/?deal=1")
  tab.type("Made for", "Robin")
  tab.reload()
  expect shelf_rows(tab)[2..] == rows and tab.value("Made for") == "Robin"
  expect tab.texts(css(".standings bdi")) == ["Ana", "You", "The DJ"]
  expect saved_library(tab).tapes.map(tape => Int(tape.number)) == [1, 2, 4711, 7]
}

test "of a filed tape and one that an earlier release's tab saves, the further stands" {
  (moves, titles) = each(
    (`{"add":[3,"left"]}`, "Lilac Motel/Smoke Signal"),
    (`{"add":[3,"left"]},{"add":[2,"left"]}`, "Lilac Motel/Smoke Signal"),
    (`{"add":[3,"left"]},{"add":[2,"left"]},"rewind"`, "November Again"),
  )
  tab = open_deal_1()
  for _ in 0..2 { tab.press("right") }
  store_tape_texts(tab, [(1, `{"number":1,"moves":[` + moves + "]}")], layout: :older)
  expect tape_titles(tab).join("/") == titles

  tab.press("right")
  shown = tape_titles(tab)
  tab.reload()
  expect tape_titles(tab) == shown and shown[..shown.size - 1].join("/") == titles
}

test "an earlier release's tab that knows only the player's own tapes erases no friend's as it saves them" {
  tab = open_as("Ben", [anas_link()])
  store_tapes(tab, [Mixtape(1, [:add(0, :right)], Label {}, 0)], layout: :older)
  tab.reload()
  expect tape_titles(tab) == ["Lilac Motel"] and sealed_lines(tab) == ["Ana scored 106"]
}

test "tapes that an earlier release saved keep their places, until they're removed" {
  tab = win_deal_1()
  tab.store(:local, "friends", older_friends_list([
    ("Ed", winning),
    ("Cy", winning),
    ("Di", winning),
  ]))
  for name in ["Ana", "Ed"] { tab.visit(link_to(winning, name, label: anas_label)) }
  remove_friend(tab, "Cy")
  tab.reload()
  expect tab.texts(css(".standings bdi")) == ["You", "Ed", "Di", "Ana", "The DJ"]
  tab.click("Ed")
  expect tab.texts(css(".sleeve-title")) == [anas_label.title]

  tab.visit(link_to(winning, "Cy"))
  tab.reload()
  expect tab.texts(css(".standings bdi")) == ["You", "Ed", "Di", "Ana", "Cy", "The DJ"]
}

fn open_older_late_bus() -> BrowserTab {
  tab = open_deal_1()
  store_tapes(tab, [level.tape(label: Label { title: "Late Bus" })], layout: :older)
  tab
}

test "a retake of a tape in the older list outlasts a reload, though it has fewer moves" {
  set_time_limit(120s)
  tab = open_older_late_bus()
  start_retake(tab)
  tab.reload()
  expect tape_titles(tab) == [] and shelf_rows(tab) == ["Late Bus Deal no. 1 · take 2 0 of 12"]
}

test "a label that's changed here stands against an earlier release's, but not against its retake" {
  set_time_limit(120s)
  tab = open_older_late_bus()
  tab.type("Title", "Early Bus")
  theirs = Label { title: "Night Bus" }
  store_tapes(tab, [level.tape(label: theirs)], layout: :older)
  expect shelf_rows(tab) == ["Early Bus Deal no. 1 87 Silver"]
  store_tapes(tab, [Mixtape(1, [], theirs, 1)], layout: :older)
  expect shelf_rows(tab) == ["Night Bus Deal no. 1 · take 2 0 of 12"]
}
