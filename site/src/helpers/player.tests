// Playing the page as a player does, and reading back what it shows.
import test_tabs { BrowserTab, css, open_tab }
import ../deck { deal }
import ../game { Game }
import ./recipes { Recipe, losing, winning }
import ./saves { Layout, store_tapes }

// The sound is off, since it would move a test to Chromium, which is far slower.
pub fn open_deal_1() -> BrowserTab {
  tab = open_tab("/?deal=1")
  tab.store(:local, "sound", "false")
  tab
}

// The selector for a card in the hand.
pub fn held(title: Str) -> Text { ".held[aria-label^=\"{title},\"]" }

pub fn add_card(tab: BrowserTab, title: Str, end: Str) {
  tab.click(css(held(title)))
  tab.click("Add to the {end} end")
}

// Adds a recipe's cards to deal 1 by the mouse, from the one at `from` up to the one before `to`.
pub fn add_cards(tab: BrowserTab, recipe: Recipe, from: Int = 0, to: Int = 12) {
  for at in from..to { add_card(tab, recipe.title(at), recipe.end(at).name) }
}

// Side A is then 60, 80, 100, 120 for a Build of 18, and a last song that is in no run.
pub fn add_five(tab: BrowserTab) { add_cards(tab, losing, to: 5) }

pub fn play_and_skip(tab: BrowserTab) {
  tab.click("Play the tape")
  tab.click("Skip to the sleeve")
}

pub fn start_retake(tab: BrowserTab) {
  tab.click("Record over it")
  tab.click("Record over")
}

pub fn tape_titles(tab: BrowserTab) -> List<Text> { tab.texts(css(".cards .title")) }

pub fn hand_titles(tab: BrowserTab) -> List<Text> { tab.texts(css(".hand .title")) }

// Loading a tape is much quicker than making it.
pub fn load_deal_1(recipe: Recipe, is_played: Bool = false, layout: Layout = :filed) -> BrowserTab {
  tab = open_deal_1()
  store_tapes(tab, [recipe.tape(is_played: is_played)], layout: layout)
  tab
}

pub fn finish_deal_1(layout: Layout = :filed) -> BrowserTab {
  load_deal_1(losing, is_played: true, layout: layout)
}

pub fn win_deal_1() -> BrowserTab { load_deal_1(winning, is_played: true) }

// Makes a tape of deal 1 by the keyboard, which the simulated browser can do, and plays it.
pub fn play(tab: BrowserTab, recipe: Recipe) {
  var game = Game(deal(1))
  for move in recipe.moves() {
    match move {
      :add(card, end) => {
        tab.press("{1 + (game.hand().find_where(seen => seen.id == card) else panic("not held"))}")
        tab.press(end.name)
      }
      :rewind => tab.press("r")
      :flip => play_and_skip(tab)
    }

    expect game.play(move)
  }
}

pub fn shelf_rows(tab: BrowserTab) -> List<Text> {
  tab.click("Shelf")
  rows = tab.texts(css(".spine"))
  tab.click("Close")
  rows
}

pub fn warnings(tab: BrowserTab) -> List<Text> { tab.texts(css("[data-kind=warning], .alert")) }

// Whether the notice of unsaved work shows. No other words may say that a save failed.
pub fn says_not_saved(tab: BrowserTab) -> Bool {
  if not tab.has_text(css("body"), "couldn't be saved") { return false }
  expect tab.has_text(css("#unsaved"), "Your changes couldn't be saved on this device.")
  true
}
