// What the tests of friends' tapes share. Each person has a browser of their own.
import test_tabs { BrowserTab, css, open_blank_tab }
import ./deck { DealNumber, deal }
import ./game { Game }
import ./label { Label }
import ./library { Mixtape }
import ./link
import ./player { Recipe, winning }

pub const anas_label = Label { title: "夏 & <Rain> 100%", recipient: "Ben", cover: :sunburst }

pub fn link_to(
  recipe: Recipe,
  name: Str,
  label: Label = Label {},
  retakes: Int = 0,
  number: DealNumber = 1,
) -> Text {
  "/?deal={number}#{link.fragment(Mixtape(number, recipe.moves(), label, retakes), name)}"
}

pub fn anas_link() -> Text { link_to(winning, "Ana", label: anas_label) }

// Opens each link in turn, with the sound off.
pub fn open_as(person: Str, links: [Text]) -> BrowserTab {
  tab = open_blank_tab(browser: person)
  tab.store(:local, "sound", "false")
  for address in links { tab.visit(address) }
  tab
}

pub fn sealed_lines(tab: BrowserTab) -> List<Text> { tab.texts(css("#sealed li")) }

pub fn warnings(tab: BrowserTab) -> List<Text> { tab.texts(css("[data-kind=warning], .alert")) }

pub fn shelf_rows(tab: BrowserTab) -> List<Text> {
  tab.click("Shelf")
  rows = tab.texts(css(".spine"))
  tab.click("Close")
  rows
}

// Makes a tape of deal 1 by the keyboard, which the simulated browser can do, and plays it.
pub fn play(tab: BrowserTab, recipe: Recipe) {
  var game = Game(deal(1))
  for move in recipe.moves() {
    match move {
      :add(card, end) => {
        tab.press("{1 + (game.hand().find_where(held => held.id == card) else panic("not held"))}")
        tab.press(end.name)
      }
      :rewind => tab.press("r")
      :flip => tab.click("Play the tape")
    }

    expect game.play(move)
  }

  tab.click("Skip to the sleeve")
}

pub fn standings(tab: BrowserTab) -> List<Text> { tab.texts(css(".standings tbody tr")) }
