// "Find a tape", on the shelf.
import test_tabs { BrowserTab, css, open_tab, role, wait }
import ./game { Move }
import ./helpers/people { anas_link, open_as, remove_friend }
import ./helpers/player { hand_titles, load_deal_1, tape_titles }
import ./helpers/recipes { Recipe, level }
import ./helpers/saves { Layout, all_stored, store_all, store_tapes }
import ./label { Label }
import ./library { Mixtape }

with test_tabs

const field = "Find a tape"
const no_match = "No tape matches."

const daily = "Last Bus Home Mix Daily, Jan 8, 2027 2 of 12"
const late_bus = "Late Bus Deal no. 4711 47 Demo"
const deal_1 = "Beach Radio Mix Deal no. 1 1 from a friend 87 Silver"

// Opens the daily deal, with the three rows above on the shelf.
fn open_daily() -> BrowserTab {
  in_order = Recipe { cards: List.filled_by(12, at => at), ends: "RRRRRRRRRRRR" }
  begun = Recipe { cards: [0, 1, 2], ends: "RRR", then: [:rewind] }
  tab = open_as("Ben", [anas_link(), "/?deal=20270108"])
  store_tapes(tab, [
    level.tape(label: Label { recipient: "Zoë" }),
    in_order.tape(number: 4711, label: Label { title: "Late Bus" }),
    begun.tape(number: 20270108, is_played: false),
  ])
  tab
}

fn open_shelf() -> BrowserTab {
  tab = open_daily()
  tab.click("Shelf")
  tab
}

// The line above the rows, if there is one, and then the rows.
fn listed(tab: BrowserTab) -> List<Text> { tab.texts(css("#found, .spine")) }

fn find(tab: BrowserTab, typed: Str) -> List<Text> {
  tab.type(field, typed)
  listed(tab)
}

test "typing leaves the deals that match, under their count, and a blank field has them all" {
  set_time_limit(120s)
  tab = open_shelf()
  expect tab.value(field) == "" and listed(tab) == [daily, late_bus, deal_1]
  expect find(tab, "  BUS ") == ["2 of 3 deals", daily, late_bus]
  expect find(tab, "lemon") == ["1 of 3 deals", daily]
  expect find(tab, " ") == [daily, late_bus, deal_1]
}

test "side B is searched, but not a card that was pulled back, the hand or the DJ's tape" {
  set_time_limit(120s)
  tab = open_shelf()
  expect find(tab, "windows down") == ["2 of 3 deals", late_bus, deal_1]
  expect hand_titles(tab).has("Half Asleep") and find(tab, "half asleep") == [no_match]
}

test "a deal is found by its labels and its friends, and opens as ever" {
  set_time_limit(120s)
  tab = open_shelf()
  for typed in ["ana", "ben", "ZOË", "radio mix", "100%", "夏", "<rain>"] {
    expect find(tab, typed) == ["1 of 3 deals", deal_1]
  }

  tab.click(css(".spine"))
  expect tab.address() == "/?deal=1" and tab.is_visible("Silver tape: 87")
  tab.click("Shelf")
  expect tab.value(field) == "" and listed(tab) == [daily, late_bus, deal_1]
}

test "a deal is found by its name, and the text is taken as it's written" {
  set_time_limit(120s)
  tab = open_shelf()
  expect find(tab, "4711") == ["1 of 3 deals", late_bus]
  expect find(tab, "jan 8") == ["1 of 3 deals", daily]
  for typed in [".*", "bus late", "20270108"] { expect find(tab, typed) == [no_match] }
}

test "the list follows another tab's changes" {
  set_time_limit(120s)
  tab = open_shelf()
  expect find(tab, "keep the key") == ["2 of 3 deals", late_bus, deal_1]
  other = open_tab("/?deal=1", browser: "Ben")
  remove_friend(other, "Ana")
  expect listed(tab) == ["1 of 3 deals", late_bus]
  expect find(tab, "ana") == [no_match]

  other.type("Made for", "Hana")
  expect listed(tab) == ["1 of 3 deals", "Beach Radio Mix Deal no. 1 87 Silver"]
}

test "typing picks no card, makes no move and saves nothing" {
  set_time_limit(120s)
  tab = open_daily()
  tab.press("3")
  (before, picked) = (all_stored(tab), tab.texts(css(".held[aria-pressed=true] .title")))
  expect picked == ["Paper Planets"]
  tab.click("Shelf")
  for key in ["r", "1", "left", "right", "enter"] { tab.press_in(field, key) }
  expect tab.value(field) == "r1"
  tab.click("Close")
  expect tape_titles(tab) == ["Last Bus Home", "Lemon Soda"]
  expect tab.is_visible(role(:img, "2 pencils left"))
  expect tab.texts(css(".held[aria-pressed=true] .title")) == picked and all_stored(tab) == before
}

test "a long text doesn't widen the shelf on a small phone" {
  set_time_limit(120s)
  tab = open_shelf()
  tab.resize(320, 640)
  wait(1s)
  expect find(tab, "W".repeat(200)) == [no_match] and tab.value(field).size == 200
  expect not tab.overflows_horizontally(css("html"))
    and not tab.overflows_horizontally(css("dialog"))
  box = tab.bounding_box(field)
  expect box.x >= 0.0 and box.x + box.width <= 320.0
}

test "the keyboard reaches the field and the rows that are left, and Escape closes the shelf" {
  set_time_limit(120s)
  tab = open_shelf()
  tab.press("tab")
  expect tab.is_focused(field)
  for key in ["4", "7", "tab", "enter"] { tab.press(key) }
  expect tab.address() == "/?deal=4711"

  tab.click("Shelf")
  for key in ["tab", "4", "escape"] { tab.press(key) }
  expect tab.count(css("dialog")) == 0 and tab.is_focused("Shelf")
}

test "an empty shelf has no field, and keys make no move if it empties under someone typing" {
  set_time_limit(120s)
  tab = open_as("Ben", [anas_link()])
  tab.click("Shelf")
  expect find(tab, "ana") == ["1 of 1 deal", "Blank tape Deal no. 1 1 from a friend 0 of 12"]
  store_all(tab, all_stored(open_as("Di", [])))
  expect not tab.is_visible(field) and listed(tab) == []
  expect tab.is_visible("Nothing here yet. A tape is kept from its first card on.")
  for key in ["2", "right", "left"] { tab.press(key) }
  expect tape_titles(tab) == [] and tab.stored_keys(:local) == ["sound"]
}

test "a back, or a sealed tape's song or label, is found only while the take has been played" {
  set_time_limit(120s)
  tab = open_as("Ben", [anas_link()])
  tab.click("Shelf")

  // These are on the player's side B alone, on Ana's two sides alone, and on her label.
  secrets = ["cold coffee", "keep the key", "spit & sparks", "<rain>", "ben"]
  takes: List<(List<Move>, Int, Str)> = [
    (level.moves(is_played: false), 0, no_match),
    (level.moves(), 0, "1 of 1 deal"),
    ([], 1, no_match),
  ]
  for (moves, retakes, line) in takes {
    store_tapes(tab, [Mixtape(1, moves, Label {}, retakes)])
    for typed in secrets { expect find(tab, typed)[0] == line }
    expect find(tab, "ana")[0] == "1 of 1 deal"
  }
}

test "on a shelf of 3,650 tapes, rows that weren't drawn are found, and the field stays in view" {
  set_time_limit(300s)
  tab = open_as("Ben", ["/?deal=1"])
  tapes = List.filled_by(3650, at => level.tape(number: at + 1))
  store_tapes(tab, tapes, layout: each(Layout.all))
  tab.click("Shelf")
  top = tab.bounding_box(field).y
  expect find(tab, "deal")[0] == "3,650 of 3,650 deals"
  expect find(tab, "no. 365")[0] == "2 of 3,650 deals"
  expect tab.texts(css(".spine small")) == ["Deal no. 3650", "Deal no. 365"]
  expect find(tab, "no. 1")[0] == "1,111 of 3,650 deals"

  tab.scroll_by(css("dialog"), 0, 20)
  tab.type(field, "")
  wait(1s)
  expect top - 20.0 <= tab.bounding_box(field).y <= top
  expect tab.texts(css(".spine small"))[0] == "Deal no. 3650"
}

test "How to play tells of the field" {
  tab = open_as("Ben", ["/?deal=1"])
  tab.click("How to play")
  expect tab.has_text(css("dialog"), "Find a tape by typing")
}

test "a title with two spaces is found as it's shown, and is kept as it was typed" {
  set_time_limit(120s)
  tab = load_deal_1(level, is_played: true)
  tab.type("Title", "Late  Bus")
  tab.click("Shelf")
  for typed in ["Late Bus", "late   bus", "e b", "late\u{a0}bus"] {
    expect find(tab, typed) == ["1 of 1 deal", "Late Bus Deal no. 1 87 Silver"]
  }

  expect find(tab, "latebus") == [no_match]
  tab.reload()
  expect tab.value("Title") == "Late  Bus"
}
