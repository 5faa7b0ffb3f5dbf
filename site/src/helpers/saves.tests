// Setting up what a browser has saved, and reading it back.
import json
import test_tabs { BrowserTab }
import ../deck { DealNumber }
import ../label { Label }
import ../library { Library, Mixtape }
import ../saving/older { OlderFriends, OlderLists, OlderTapes, read_tapes }
import ../saving/own_ledger { FiledMixtape, OwnLedger }
import ./recipes { Recipe, take_of }

// The page files each tape under a key of its own. Earlier releases saved them all in one list.
pub type Layout = filed | older

// Saves the player's tapes as another tab would, with their deals begun in this order.
pub fn store_tapes(
  tab: BrowserTab,
  tapes: [Mixtape],
  layout: Layout = :filed,
  is_heard: Bool = true,
) {
  texts = tapes.map(tape => (tape.number, json.encode(tape)))
  store_tape_texts(tab, texts, layout: layout, is_heard: is_heard)
}

// The same, from each deal's JSON, which needn't be a tape that the page could have made.
pub fn store_tape_texts(
  tab: BrowserTab,
  texts: [(DealNumber, Text)],
  layout: Layout = :filed,
  is_heard: Bool = true,
) {
  if layout == :older {
    list = `{"tapes":[` + texts.map(((_, text)) => text).join(",") + "]}"
    tab.store(:local, "tapes", list, is_heard: is_heard)
    return
  }

  // The page reads every key when it hears of one, so it's told only of the last.
  for at, (number, text) in texts {
    filed = `{"place":` + "{at + 1}" + `,"tape":` + text + "}"
    tab.store(:local, "tape/{number}", filed, is_heard: is_heard and at == texts.size - 1)
  }
}

// All that a browser has saved, however the page lays it out.
pub fn all_stored(tab: BrowserTab) -> Map<Text, Text> {
  Map.of(tab.stored_keys(:local), key => (key, tab.stored(:local, key) else panic("it's listed")))
}

pub fn saved_older(tab: BrowserTab) -> OlderTapes {
  text = tab.stored(:local, "tapes") else return OlderTapes()
  read_tapes(text) else panic("the list can't be read")
}

pub fn saved_library(tab: BrowserTab) -> Library {
  texts = all_stored(tab).filter((key, _) => key.starts_with("tape/")).values()
  filed = texts.map(
    text => Frozen.of(json.try_decode<FiledMixtape>(text) else panic("a tape can't be read"))
  )
  OwnLedger.load(OlderLists { own: saved_older(tab), friends: OlderFriends() }, filed).shown()
}

// The writes that would turn `was` into `now`. A key that's gone has none.
pub fn writes_between(was: Map<Text, Text>, now: Map<Text, Text>) -> List<(Text, Text?)> {
  keys = was.keys().filter(key => not now.has(key)) + now.keys()
  keys.filter(key => was.get(key) != now.get(key)).map(key => (key, now.get(key)))
}

// Leaves the storage as `now`, as another tab's writes would.
pub fn store_all(tab: BrowserTab, now: Map<Text, Text>, is_heard: Bool = true) {
  for (key, text) in writes_between(all_stored(tab), now) {
    tab.store(:local, key, text, is_heard: is_heard)
  }
}

// Friends' tapes of deal 1, in the one list that earlier releases saved.
pub fn older_friends_list(senders: [(Text, Recipe)]) -> Text {
  tapes = senders.map(((name, recipe)) => (take_of(name, recipe), Label {}))
  `{"tapes":` + json.encode(tapes) + "}"
}

// Cuts the last character off what's saved under `key`, and returns what's left.
pub fn cut_short(tab: BrowserTab, key: Str) -> Text {
  whole = tab.stored(:local, key) else panic("nothing is saved there")
  left = Text(whole[..whole.size - 1])
  tab.store(:local, key, left)
  left
}
