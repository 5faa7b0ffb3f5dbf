// Playing the page as a player does, and reading back what it shows.
import test_tabs { BrowserTab, css, open_tab }
import ../deck { deal }
import ../game { Game }
import ./recipes { Recipe, losing, winning }

// The sound is off, since it would move a test to Chromium, which is far slower.
pub fn open_deal_1() -> BrowserTab {
  tab = open_tab("/?deal=1")
  tab.store(:local, "sound", "false")
  tab
}

pub fn add_card(tab: BrowserTab, title: Str, end: Str) {
  tab.click(css(".held[aria-label^=\"{title},\"]"))
  tab.click("Add to the {end} end")
}

pub fn tape_titles(tab: BrowserTab) -> List<Text> { tab.texts(css(".cards .title")) }

pub fn hand_titles(tab: BrowserTab) -> List<Text> { tab.texts(css(".hand .title")) }

// Side A is then 60, 80, 100, 120 for a Build of 18, and a last song that is in no run.
pub fn add_five(tab: BrowserTab) {
  add_card(tab, "Lilac Motel", "right")
  add_card(tab, "Smoke Signal", "right")
  add_card(tab, "November Again", "left")
  add_card(tab, "Low Tide", "left")
  add_card(tab, "Teeth First", "right")
}

// This goes on to fill the tape, whose sides are then `side_a` and `side_b`.
pub fn add_twelve(tab: BrowserTab) {
  add_five(tab)
  add_card(tab, "Wrong Number", "left")
  add_card(tab, "Unsent Letters", "left")
  add_card(tab, "Riot Diet", "right")
  add_card(tab, "Sleep Walker", "right")
  add_card(tab, "Soft Static", "right")
  add_card(tab, "Half Asleep", "right")
  add_card(tab, "Keep the Key", "left")
}

// Loading a tape is much quicker than making it.
pub fn load_deal_1(recipe: Recipe, is_played: Bool = false) -> BrowserTab {
  moves = recipe.moves(is_played: is_played).map(move => match move {
    :add(card, end) => "\{\"add\": [{card}, \"{end.name}\"]}"
    :rewind => Text(`"rewind"`)
    :flip => Text(`"flip"`)
  })

  tab = open_deal_1()
  tab.store(:local, "tapes", `{"tapes": [{"number": 1, "moves": [` + moves.join(",") + `]}]}`)
  tab
}

pub fn finish_deal_1() -> BrowserTab { load_deal_1(losing, is_played: true) }

pub fn win_deal_1() -> BrowserTab { load_deal_1(winning, is_played: true) }

// Makes a tape of deal 1 by the keyboard, which the simulated browser can do, and plays it.
pub fn play(tab: BrowserTab, recipe: Recipe) {
  var game = Game(deal(1))
  for move in recipe.moves() {
    match move {
      :add(card, end) => {
        tab.press("{1 + (game.hand().find_where(held => held.id == card) else panic("not held"))}")
        tab.press(end.name)
      }
      :rewind => tab.press("r")
      :flip => tab.click("Play the tape")
    }

    expect game.play(move)
  }

  tab.click("Skip to the sleeve")
}

pub fn shelf_rows(tab: BrowserTab) -> List<Text> {
  tab.click("Shelf")
  rows = tab.texts(css(".spine"))
  tab.click("Close")
  rows
}

pub fn warnings(tab: BrowserTab) -> List<Text> { tab.texts(css("[data-kind=warning], .alert")) }

pub fn says_not_saved(tab: BrowserTab) -> Bool { tab.has_text(css("body"), "couldn't be saved") }
