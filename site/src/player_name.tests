import random
import test_tabs
import ./helpers/player { finish_deal_1, open_deal_1, says_not_saved }
import ./helpers/recipes { losing }
import ./helpers/saves { store_tapes }

with test_tabs

test "the player's name is remembered for every deal, and is as long as a label's" {
  tab = finish_deal_1()
  tab.type("Your name", "Ana")
  store_tapes(tab, [losing.tape(number: 2)])
  tab.visit("/?deal=2")
  expect tab.value("Your name") == "Ana" and tab.attribute("Your name", "maxlength") == "24"
}

test "each of two tabs tells of unsaved work just while the name that it shows isn't the one that's saved" {
  set_time_limit(120s)
  pages = [finish_deal_1(), open_deal_1()]
  var saved = "", unsaved: List<Text?> = [none, none], is_full = false
  var rng = random.new(each(0..8))
  for _ in 0..30 {
    at = rng.below(2)
    match rng.below(10) {
      0 => {
        pages[at].reload()
        unsaved[at] = none
      }
      1..=3 => {
        is_full = not is_full
        for page in pages { page.set_storage_full(is_full) }
      }
      else => {
        name = Text(["A", "B"][rng.below(2)])
        pages[at].type("Your name", name)
        if is_full { unsaved[at] = name } else { (saved, unsaved[at]) = (name, none) }
      }
    }

    for tab, page in pages {
      if unsaved[tab] == saved { unsaved[tab] = none }
      expect page.value("Your name") == (unsaved[tab] else saved)
      expect says_not_saved(page) == (unsaved[tab] is not none)
    }
  }
}
