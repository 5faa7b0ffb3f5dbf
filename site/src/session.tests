import json
import messages
import test_tabs { BrowserTab, css, open_tab, role }
import ./game { Move }
import ./helpers/people { open_as }
import ./helpers/player {
  add_card, add_five, finish_deal_1, hand_titles, open_deal_1, play_and_skip, says_not_saved,
  shelf_rows, start_retake, tape_titles,
}
import ./helpers/recipes { losing }
import ./helpers/saves {
  Layout, all_stored, saved_library, store_all, store_tape_texts, store_tapes,
}
import ./label { Label }

with test_tabs

test "a reload keeps the tape and the hand, and doesn't give back a pencil" {
  tab = open_deal_1()
  add_five(tab)
  tab.click("Rewind")
  before = hand_titles(tab)
  tab.reload()
  expect tape_titles(tab) == ["Low Tide", "November Again", "Lilac Motel", "Smoke Signal"]
  expect hand_titles(tab) == before and tab.is_visible(role(:img, "2 pencils left"))
}

test "a new deal leaves the old tape to come back to" {
  tab = open_deal_1()
  add_card(tab, "Smoke Signal", "left")
  tab.click("New deal")
  expect tab.address() != "/?deal=1" and tape_titles(tab) == []
  tab.back()
  expect tab.is_visible("Deal no. 1") and tape_titles(tab) == ["Smoke Signal"]
}

test "the page opens on the day's deal, and so does a link that names none"
    with Intl = messages.English {} {
  tab = open_tab("/")
  name = "Daily, {locale.date(time.date(Clock.now()))}"
  expect tab.texts(css("#deal-name")) == [name] and tab.count(role(:alert)) == 0
  for address in ["/?deal=abc", "/?deal=0", "/?deal=100000000"] {
    tab.visit(address)
    expect tab.texts(css("#deal-name")) == [name] and tab.count(role(:alert)) == 1
  }

  tab.visit("/?deal=20270108")
  expect tab.texts(css("#deal-name")) == ["Daily, Jan 8, 2027"]
  tab.click("Today")
  expect tab.texts(css("#deal-name")) == [name]
}

// The other pins run as native code, and this one checks the page's JavaScript against them.
test "a link gives the cards and the score to beat that it always has" {
  (linked, titles, target) = each(
    (4711, "Bad Penny/Low Tide/Your Old Coat/Teeth First", 82),
    (20270108, "Last Bus Home/Lemon Soda/Windows Down/Iron Tango", 122),
    (99_999_999, "Wrong Number/Smoke Signal/Bad Penny/Half Asleep", 81),
  )
  tab = open_tab("/?deal={linked}")
  expect hand_titles(tab).join("/") == titles and tab.texts(css("#target b")) == ["{target}"]
}

test "two tabs make one tape, and share its pencils" {
  (first, second) = (open_deal_1(), open_deal_1())
  add_card(first, "Smoke Signal", "left")
  add_card(second, "Lilac Motel", "left")
  first.click("Rewind")
  second.click("Rewind")
  expect tape_titles(first) == [] and first.is_visible(role(:img, "1 pencil left"))
}

test "a label or a retake in one tab leaves the tape that another tab is making" {
  set_time_limit(120s)
  (first, second) = (finish_deal_1(layout: each(Layout.all)), open_tab("/?deal=4711"))
  add_card(second, "Low Tide", "left")
  first.type("Title", "Keeper")
  add_card(second, "Bad Penny", "right")
  expect first.texts(css(".sleeve-title")) == ["Keeper"] and first.is_visible("Demo tape: 52")

  first.click("Record over it")
  add_card(second, "Teeth First", "left")
  first.click("Record over")
  second.reload()
  expect tape_titles(second) == ["Teeth First", "Low Tide", "Bad Penny"]
  expect tape_titles(first) == [] and first.is_visible("Add to the left end")
}

// Most tests finish only deal 1, and so wouldn't notice a change that went to the wrong tape.
test "a label and a retake go to the tape that's on the table" {
  set_time_limit(120s)
  tab = finish_deal_1(layout: each(Layout.all))
  tab.visit("/?deal=4711")
  for _ in 0..12 { tab.press("right") }
  play_and_skip(tab)
  tab.type("Title", "Second")
  expect tab.texts(css(".sleeve-title")) == ["Second"]
  start_retake(tab)
  expect tape_titles(tab) == []

  tab.visit("/?deal=1")
  expect tab.texts(css(".sleeve-title")) == ["Keep the Key Mix"]
  expect tab.is_visible("Demo tape: 52") and tab.is_visible("Deal no. 1 · 0 rewinds")
}

test "a tab that missed another's save moves on what's saved, and not on what it shows" {
  tab = open_deal_1()
  add_card(tab, "Lilac Motel", "left")
  again: List<Move> = [:add(0, :left), :rewind]
  spent = Mixtape(1, again + again + again + [:add(1, :left)], Label {}, 0)
  other = Mixtape(2, [], Label {}, 0)
  store_tapes(tab, [spent, other], layout: each(Layout.all), is_heard: false)
  tab.click("Rewind")
  tab.reload()
  expect tape_titles(tab) == ["Smoke Signal"] and tab.is_visible("No pencils left.")
  expect saved_library(tab).tapes == [spent, other]
}

test "saved moves that break the rules are skipped" {
  tab = open_deal_1()
  moves: List<Move> = [:flip, :add(9, :left), :add(1, :left), :add(1, :right)]
  store_tapes(tab, [Mixtape(1, moves, Label {}, 0)], layout: each(Layout.all))
  expect tape_titles(tab) == ["Smoke Signal"]
}

test "a damaged tape in an earlier release's list takes no other with it, and isn't erased by the next save" {
  tab = open_deal_1()
  damaged = `{"number":2,"moves":[{"add":[99,"left"]}]}`
  store_tape_texts(tab, [(1, json.encode(losing.tape())), (2, damaged)], layout: :older)
  expect tab.is_visible("Demo tape: 52")

  tab.visit("/?deal=2")
  expect tape_titles(tab) == []
  tab.click("Add to the left end")
  tab.visit("/?deal=1")
  expect tab.is_visible("Demo tape: 52")
  kept = saved_library(tab)
  expect kept.tapes.map(tape => Int(tape.number)) == [1, 2] and kept.set_aside == [damaged]
}

test "a damaged tape that was filed by itself is reported, and kept aside as its deal starts afresh" {
  set_time_limit(120s)
  damaged = each(`{"place":1,"tape":{"numb`, `{"place":1,"tape":{"number":2}}`)
  tab = open_deal_1()
  tab.store(:local, "tape/1", damaged)
  expect shelf_rows(tab) == []
  tab.press("right")
  tab.reload()
  expect tape_titles(tab) == ["Lilac Motel"] and tab.stored(:local, "tape/unread/1") == damaged
  tab.click("Shelf")
  expect tab.is_visible("Something that was saved here is damaged, and has been set aside.")
}

test "saved text that can't be split into tapes is kept when the next save replaces it" {
  tab = open_deal_1()
  cut_short = `{"tapes": [{"number": 1}, {"numb`
  tab.store(:local, "tapes", cut_short)
  tab.reload()
  add_card(tab, "Smoke Signal", "left")
  tab.reload()
  expect tape_titles(tab) == ["Smoke Signal"] and tab.stored(:local, "tapes.unread") == cut_short
}

test "the game goes on when nothing can be saved" {
  tab = open_deal_1()
  tab.set_storage_full(true)
  add_card(tab, "Smoke Signal", "left")
  add_card(tab, "Lilac Motel", "left")
  expect tape_titles(tab) == ["Lilac Motel", "Smoke Signal"]
}

// Lilac Motel is saved and Smoke Signal isn't, and there's room again.
fn fail_to_save() -> BrowserTab {
  tab = open_deal_1()
  add_card(tab, "Lilac Motel", "right")
  tab.set_storage_full(true)
  add_card(tab, "Smoke Signal", "right")
  expect says_not_saved(tab)
  tab.set_storage_full(false)
  tab
}

test "after a failed save, the next move saves it all, and keeps another tab's tape" {
  (first, second) = (fail_to_save(), open_tab("/?deal=4711"))
  add_card(second, "Low Tide", "left")
  add_card(first, "November Again", "left")
  expect not says_not_saved(first) and first.count(css("[data-kind]")) == 0

  for tab in [first, second] { tab.reload() }
  expect tape_titles(first) == ["November Again", "Lilac Motel", "Smoke Signal"]
  expect tape_titles(second) == ["Low Tide"]
}

test "a tape that another tab has saved stands, and the tab that couldn't save says so" {
  (first, second) = (fail_to_save(), open_deal_1())
  expect tape_titles(second) == ["Lilac Motel"]
  add_card(second, "Unsent Letters", "left")
  add_card(first, "November Again", "left")
  expect first.texts(css("[data-kind=warning]")) == [
    "Another tab has saved a tape (Deal no. 1), so your unsaved changes to it here were dropped. ×",
  ]
  expect not says_not_saved(first)

  for _ in 0..2 {
    for tab in [first, second] {
      expect tape_titles(tab) == ["November Again", "Unsent Letters", "Lilac Motel"]
      expect hand_titles(tab).has("Smoke Signal") and tab.is_visible(role(:img, "3 pencils left"))
      tab.reload()
    }
  }
}

test "a tab says at once that its changes were dropped, clear of the notice on a phone" {
  set_time_limit(120s)
  (first, second) = (fail_to_save(), open_deal_1())
  first.resize(320, 640)

  // A card of another deal stays unsaved, and so the notice stays too.
  first.set_storage_full(true)
  first.click("New deal")
  first.press("left")
  first.back()
  first.set_storage_full(false)
  second.press("left")
  expect tape_titles(first) == ["Smoke Signal", "Lilac Motel"]
  expect not first.bounding_box(css(".toast")).overlaps(first.bounding_box(css("#unsaved")))
}

test "a tab that missed another's save still erases none of it as it catches up" {
  (deal, titles, drops) = each((1, "Unsent Letters", 1), (2, "Lilac Motel/Smoke Signal", 0))
  tab = fail_to_save()
  tab.click("New deal")
  tab.set_storage_full(true)
  tab.press("left")
  tab.set_storage_full(false)
  store_tapes(tab, [Mixtape(deal, [:add(2, :left)], Label {}, 0)], is_heard: false)
  tab.store(:local, "tapes", `{"tapes":[{"number":0}]}`, is_heard: false)
  tab.press("left")
  expect tab.count(css("[data-kind=warning]")) == drops

  tab.reload()
  expect tape_titles(tab).size == 2
  tab.back()
  expect tape_titles(tab).join("/") == titles
  kept = saved_library(tab)
  expect kept.tape(deal).moves == [:add(2, :left)] and kept.set_aside == [`{"number":0}`]
}

test "unsaved work outlasts a storage that's been cleared or damaged meanwhile" {
  left_there: Text? = each(none, some(`{"tapes": [{"numb`))
  tab = fail_to_save()
  store_all(tab, all_stored(open_as("Di", [])))
  tab.store(:local, "tapes", left_there)
  tab.press("left")
  expect not says_not_saved(tab) and tab.count(css("[data-kind]")) == 0
  tab.reload()
  expect tape_titles(tab) == ["Unsent Letters", "Lilac Motel", "Smoke Signal"]
  expect tab.stored(:local, "tapes.unread") == left_there
}

test "the notice goes at the next move, even if the sound's switch couldn't be saved either" {
  set_time_limit(120s)
  tab = fail_to_save()
  tab.set_storage_full(true)
  tab.click("Sound")
  tab.set_storage_full(false)
  tab.click("Add to the left end")
  expect not says_not_saved(tab)
}

test "a tab that missed another's label changes only the part that's edited in it" {
  set_time_limit(120s)
  (control, title, dedication, cover) = each(
    ("Title", "New", "for Robin", "Bubbles"),
    ("Made for", "Keeper", "for New", "Bubbles"),
    ("Sunburst", "Keeper", "for Robin", "Sunburst"),
  )
  layout = each(Layout.all)
  tab = finish_deal_1(layout: layout)
  label = Label { title: "Keeper", recipient: "Robin", cover: :bubbles }
  store_tapes(tab, [losing.tape(label: label)], layout: layout, is_heard: false)
  if control == "Sunburst" { tab.click(control) } else { tab.type(control, "New") }
  tab.reload()
  expect tab.texts(css(".sleeve-title, .dedication, .segmented [aria-pressed=true]"))
    == [title, dedication, cover]
}

// These three texts are just as the last release that kept one list of each saved them.
const older_tapes = `{"tapes":[{"number":1,"moves":[{"add":[2,"right"]},{"add":[0,"left"]},`
  + `{"add":[4,"left"]},{"add":[1,"right"]},{"add":[3,"right"]},{"add":[6,"right"]},`
  + `{"add":[9,"left"]},{"add":[5,"right"]},{"add":[11,"left"]},{"add":[7,"left"]},`
  + `{"add":[10,"left"]},{"add":[14,"left"]},"flip"],`
  + `"label":{"title":"Late Bus","recipient":"","cover":"skyline"},"retakes":0},`
  + `{"number":2,"moves":[{"add":[0,"right"]}],`
  + `"label":{"title":"","recipient":"","cover":"skyline"},"retakes":0}],"set_aside":[]}`

const older_friends =
  `{"tapes":[[{"number":1,"name":"Ana","retakes":0,"moves":[{"add":[0,"right"]},`
    + `{"add":[4,"right"]},{"add":[3,"left"]},{"add":[6,"left"]},{"add":[7,"left"]},`
    + `{"add":[2,"right"]},{"add":[9,"right"]},{"add":[10,"left"]},{"add":[11,"right"]},`
    + `{"add":[12,"left"]},{"add":[1,"left"]},{"add":[5,"left"]},"flip"]},`
    + `{"title":"","recipient":"","cover":"skyline"}]],"set_aside":[]}`

const older_name = `"Ben"`

test "what an earlier release saved is all there, and keeps its order as tapes change" {
  set_time_limit(120s)
  tab = open_as("Ben", [])
  tab.store(:local, "tapes", older_tapes)
  tab.store(:local, "friends", older_friends)
  tab.store(:local, "name", older_name)
  tab.visit("/?deal=1")
  rows: List<Text> = [
    "Iron Tango Mix Deal no. 2 1 of 12",
    "Late Bus Deal no. 1 1 from a friend 87 Silver",
  ]
  expect shelf_rows(tab) == rows and tab.value("Your name") == "Ben"

  for deal in [4711, 7, 4711] {
    tab.visit("/?deal={deal}")
    tab.press("right")
  }

  tab.visit("/?deal=1")
  tab.type("Made for", "Robin")
  tab.reload()
  expect shelf_rows(tab)[2..] == rows and tab.value("Made for") == "Robin"
  expect tab.texts(css(".standings bdi")) == ["Ana", "You", "The DJ"]
  expect saved_library(tab).tapes.map(tape => Int(tape.number)) == [1, 2, 4711, 7]
}

test "of a filed tape and one that an earlier release's tab saves, the further stands" {
  (moves, titles) = each(
    (`{"add":[3,"left"]}`, "Lilac Motel/Smoke Signal"),
    (`{"add":[3,"left"]},{"add":[2,"left"]}`, "Lilac Motel/Smoke Signal"),
    (`{"add":[3,"left"]},{"add":[2,"left"]},"rewind"`, "November Again"),
  )
  tab = open_deal_1()
  for _ in 0..2 { tab.press("right") }
  store_tape_texts(tab, [(1, `{"number":1,"moves":[` + moves + "]}")], layout: :older)
  expect tape_titles(tab).join("/") == titles

  tab.press("right")
  shown = tape_titles(tab)
  tab.reload()
  expect tape_titles(tab) == shown and shown[..shown.size - 1].join("/") == titles
}
