// What the tests of friends' tapes share. Each person has a browser of their own.
import test_tabs { BrowserTab, css, open_blank_tab }
import ../deck { DealNumber }
import ../label { Label }
import ../link
import ./recipes { Recipe, winning }

pub const anas_label = Label { title: "夏 & <Rain> 100%", recipient: "Ben", cover: :sunburst }

pub fn link_to(
  recipe: Recipe,
  name: Str,
  label: Label = Label {},
  retakes: Int = 0,
  number: DealNumber = 1,
) -> Text {
  tape = recipe.tape(number: number, label: label, retakes: retakes)
  "/?deal={number}#{link.fragment(tape, name)}"
}

pub fn anas_link() -> Text { link_to(winning, "Ana", label: anas_label) }

// Opens each link in turn, with the sound off.
pub fn open_as(person: Str, links: [Text]) -> BrowserTab {
  tab = open_blank_tab(browser: person)
  tab.store(:local, "sound", "false")
  for address in links { tab.visit(address) }
  tab
}

pub fn sealed_lines(tab: BrowserTab) -> List<Text> { tab.texts(css("#sealed li")) }

pub fn standings(tab: BrowserTab) -> List<Text> { tab.texts(css(".standings tbody tr")) }

// The friends in the standings. Those with the same total are listed as they arrived.
pub fn friends_listed(tab: BrowserTab) -> List<Text> {
  tab.texts(css(".standings bdi")).filter(name => name != "You" and name != "The DJ")
}

pub fn remove_friend(tab: BrowserTab, name: Str) {
  for control in [name, "Remove it", "Remove"] { tab.click(control) }
}
