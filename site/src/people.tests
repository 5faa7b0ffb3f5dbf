// What the tests of friends' tapes share. Each person has a browser of their own.
import json
import test_tabs { BoundingBox, BrowserTab, css, open_blank_tab }
import ./deck { DealNumber, deal }
import ./game { Game }
import ./inbox { take_of }
import ./label { Label }
import ./library { Filed, Library, Mixtape }
import ./link
import ./player { Recipe, winning }

pub const anas_label = Label { title: "夏 & <Rain> 100%", recipient: "Ben", cover: :sunburst }

pub fn link_to(
  recipe: Recipe,
  name: Str,
  label: Label = Label {},
  retakes: Int = 0,
  number: DealNumber = 1,
) -> Text {
  "/?deal={number}#{link.fragment(Mixtape(number, recipe.moves(), label, retakes), name)}"
}

pub fn anas_link() -> Text { link_to(winning, "Ana", label: anas_label) }

// Opens each link in turn, with the sound off.
pub fn open_as(person: Str, links: [Text]) -> BrowserTab {
  tab = open_blank_tab(browser: person)
  tab.store(:local, "sound", "false")
  for address in links { tab.visit(address) }
  tab
}

// Opens deal 1 on a touch screen of this size, with the sound off.
pub fn open_phone(width: Int, height: Int) -> BrowserTab {
  tab = open_as("Ben", [])
  tab.add_touch_screen()
  tab.resize(width, height)
  tab.visit("/?deal=1")
  tab
}

// Adds a recipe's card to deal 1 by touch.
pub fn tap_card(tab: BrowserTab, recipe: Recipe, at: Int) {
  tab.tap(css(".held[aria-label^=\"{deal(1)[recipe.cards[at]].front.title},\"]"))
  tab.tap("Add to the {if recipe.ends[at] == 'L' { "left" } else { "right" }} end")
}

pub fn is_in_sight(box: BoundingBox, width: Int, height: Int) -> Bool {
  // The browser scrolls by whole pixels, and lays out by parts of one.
  box.x > -1.0
    and box.y > -1.0
    and box.x + box.width < F64(width + 1)
    and box.y + box.height < F64(height + 1)
}

// All that a browser has saved, however the page lays it out.
pub fn all_stored(tab: BrowserTab) -> Map<Text, Text> {
  Map.of(tab.stored_keys(:local), key => (key, tab.stored(:local, key) else panic("it's listed")))
}

pub fn saved_library(tab: BrowserTab) -> Library {
  older = library.read(tab.stored(:local, "tapes") else "") else panic("the save can't be read")
  texts = all_stored(tab).filter((key, _) => key.starts_with("tape/")).values()
  older.with_filed(
    texts.map(text => json.try_decode<Filed>(text) else panic("a tape can't be read"))
  )
}

// The writes that would turn `was` into `now`. A key that's gone has none.
pub fn writes_between(was: Map<Text, Text>, now: Map<Text, Text>) -> List<(Text, Text?)> {
  keys = was.keys().filter(key => not now.has(key)) + now.keys()
  keys.filter(key => was.get(key) != now.get(key)).map(key => (key, now.get(key)))
}

// Leaves the storage as `now`, as another tab's writes would.
pub fn store_all(tab: BrowserTab, now: Map<Text, Text>, is_heard: Bool = true) {
  for (key, text) in writes_between(all_stored(tab), now) {
    tab.store(:local, key, text, is_heard: is_heard)
  }
}

// Friends' tapes of deal 1, in the one list that earlier releases saved.
pub fn older_list(senders: [(Text, Recipe)]) -> Text {
  tapes = senders.map(((name, recipe)) => (take_of(name, recipe), Label {}))
  `{"tapes":` + json.encode(tapes) + "}"
}

pub fn sealed_lines(tab: BrowserTab) -> List<Text> { tab.texts(css("#sealed li")) }

pub fn warnings(tab: BrowserTab) -> List<Text> { tab.texts(css("[data-kind=warning], .alert")) }

pub fn says_not_saved(tab: BrowserTab) -> Bool { tab.has_text(css("body"), "couldn't be saved") }

pub fn shelf_rows(tab: BrowserTab) -> List<Text> {
  tab.click("Shelf")
  rows = tab.texts(css(".spine"))
  tab.click("Close")
  rows
}

// Makes a tape of deal 1 by the keyboard, which the simulated browser can do, and plays it.
pub fn play(tab: BrowserTab, recipe: Recipe) {
  var game = Game(deal(1))
  for move in recipe.moves() {
    match move {
      :add(card, end) => {
        tab.press("{1 + (game.hand().find_where(held => held.id == card) else panic("not held"))}")
        tab.press(end.name)
      }
      :rewind => tab.press("r")
      :flip => tab.click("Play the tape")
    }

    expect game.play(move)
  }

  tab.click("Skip to the sleeve")
}

pub fn standings(tab: BrowserTab) -> List<Text> { tab.texts(css(".standings tbody tr")) }
