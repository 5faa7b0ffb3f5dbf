// "Find a tape", on the shelf.
import json
import test_tabs { BrowserTab, css, open_tab, role, wait }
import ./label { Label }
import ./library { Mixtape }
import ./people { anas_link, open_as }
import ./player { Recipe, hand_titles, level, tape_titles }

with test_tabs

const field = "Find a tape"
const no_match = "No tape matches."

const daily = "Last Bus Home Mix Daily, Jan 8, 2027 2 of 12"
const late_bus = "Late Bus Deal no. 4711 47 Demo"
const deal_1 = "Beach Radio Mix Deal no. 1 1 from a friend 87 Silver"

fn store_tapes(tab: BrowserTab, tapes: [Mixtape]) {
  tab.store(:local, "tapes", `{"tapes":` + json.encode(tapes) + "}")
}

// Opens the daily deal, with the three rows above on the shelf.
fn open_daily() -> BrowserTab {
  in_order = Recipe { cards: List.filled_by(12, at => at), ends: "RRRRRRRRRRRR" }
  begun = Recipe { cards: [0, 1, 2], ends: "RRR", then: [:rewind] }
  tab = open_as("Ben", [anas_link(), "/?deal=20270108"])
  store_tapes(tab, [
    Mixtape(1, level.moves(), Label { recipient: "Zoë" }, 0),
    Mixtape(4711, in_order.moves(), Label { title: "Late Bus" }, 0),
    Mixtape(20270108, begun.moves(is_played: false), Label {}, 0),
  ])
  tab
}

fn open_shelf() -> BrowserTab {
  tab = open_daily()
  tab.click("Shelf")
  tab
}

// The line above the rows, if there is one, and then the rows.
fn listed(tab: BrowserTab) -> List<Text> { tab.texts(css("#found, .spine")) }

fn find(tab: BrowserTab, typed: Str) -> List<Text> {
  tab.type(field, typed)
  listed(tab)
}

test "typing leaves the deals that match, under their count, and a blank field has them all" {
  set_time_limit(120s)
  tab = open_shelf()
  expect tab.value(field) == "" and listed(tab) == [daily, late_bus, deal_1]
  expect find(tab, "  BUS ") == ["2 of 3 deals", daily, late_bus]
  expect find(tab, "lemon") == ["1 of 3 deals", daily]
  expect find(tab, " ") == [daily, late_bus, deal_1]
}

test "side B is searched, but not a card that was pulled back, the hand or the DJ's tape" {
  set_time_limit(120s)
  tab = open_shelf()
  expect find(tab, "windows down") == ["2 of 3 deals", late_bus, deal_1]
  expect hand_titles(tab).has("Half Asleep") and find(tab, "half asleep") == [no_match]
}

test "a deal is found by its labels and its friends, and opens as ever" {
  set_time_limit(120s)
  tab = open_shelf()
  for typed in ["ana", "ben", "ZOË", "radio mix", "100%", "夏", "<rain>"] {
    expect find(tab, typed) == ["1 of 3 deals", deal_1]
  }

  tab.click(css(".spine"))
  expect tab.address() == "/?deal=1" and tab.is_visible("Silver tape: 87")
  tab.click("Shelf")
  expect tab.value(field) == "" and listed(tab) == [daily, late_bus, deal_1]
}

test "a deal is found by its name, and the text is taken as it's written" {
  set_time_limit(120s)
  tab = open_shelf()
  expect find(tab, "4711") == ["1 of 3 deals", late_bus]
  expect find(tab, "jan 8") == ["1 of 3 deals", daily]
  for typed in [".*", "bus late", "20270108"] { expect find(tab, typed) == [no_match] }
}

test "the list follows another tab's changes" {
  set_time_limit(120s)
  tab = open_shelf()
  expect find(tab, "keep the key") == ["2 of 3 deals", late_bus, deal_1]
  other = open_tab("/?deal=1", browser: "Ben")
  other.click("Ana")
  other.click("Remove it")
  other.click(css(".confirm-buttons .danger"))
  expect listed(tab) == ["1 of 3 deals", late_bus]
  expect find(tab, "ana") == [no_match]

  other.type("Made for", "Hana")
  expect listed(tab) == ["1 of 3 deals", "Beach Radio Mix Deal no. 1 87 Silver"]
}

fn saved(tab: BrowserTab) -> List<Text?> {
  ["tapes", "friends", "name", "sound"].map(key => tab.stored(:local, key))
}

test "typing picks no card, makes no move and saves nothing" {
  set_time_limit(120s)
  tab = open_daily()
  tab.press("3")
  (before, picked) = (saved(tab), tab.texts(css(".held[aria-pressed=true] .title")))
  expect picked == ["Paper Planets"]
  tab.click("Shelf")
  for key in ["r", "1", "left", "right", "enter"] { tab.press_in(field, key) }
  expect tab.value(field) == "r1"
  tab.click("Close")
  expect tape_titles(tab) == ["Last Bus Home", "Lemon Soda"]
  expect tab.is_visible(role(:img, "2 pencils left"))
  expect tab.texts(css(".held[aria-pressed=true] .title")) == picked and saved(tab) == before
}

test "a long text doesn't widen the shelf on a small phone" {
  set_time_limit(120s)
  tab = open_shelf()
  tab.resize(320, 640)
  wait(1s)
  expect find(tab, "W".repeat(200)) == [no_match] and tab.value(field).size == 200
  expect not tab.overflows_horizontally(css("html"))
    and not tab.overflows_horizontally(css("dialog"))
  box = tab.bounding_box(field)
  expect box.x >= 0.0 and box.x + box.width <= 320.0
}
