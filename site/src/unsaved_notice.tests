import random
import test_tabs { BrowserTab, css, role, wait }
import ./helpers/phone { is_in_sight, open_phone, tap_card }
import ./helpers/player { add_card, finish_deal_1, open_deal_1, says_not_saved, tape_titles }
import ./helpers/recipes { level }

with test_tabs

test "unsaved work is said to be so until it's saved, and that can't be dismissed" {
  tab = open_deal_1()
  add_card(tab, "Lilac Motel", "right")
  buttons = tab.count(role(:button))
  tab.set_storage_full(true)
  add_card(tab, "Smoke Signal", "right")
  tab.press("escape")
  wait(1h)
  expect says_not_saved(tab) and tab.count(role(:button)) == buttons

  tab.click("New deal")
  expect says_not_saved(tab)
  tab.press("right")
  expect says_not_saved(tab)
  tab.set_storage_full(false)
  tab.press("right")
  expect not says_not_saved(tab)

  tab.reload()
  expect tape_titles(tab).size == 2
  tab.back()
  expect tape_titles(tab) == ["Lilac Motel", "Smoke Signal"]
}

fn expect_notice_in_the_clear(tab: BrowserTab, width: Int, height: Int) {
  notice = tab.bounding_box(css("[role=alert]", showing: "couldn't be saved"))
  expect is_in_sight(notice, width, height)
  for box in tab.bounding_boxes(css("button, input, .cards li, #sleeve")) {
    expect not box.overlaps(notice)
  }
}

test "on a small phone, the notice is in sight on every screen, and covers no card or control" {
  set_time_limit(300s)
  tab = open_phone(320, 568)
  tab.set_storage_full(true)
  for at in 0..12 {
    tap_card(tab, level, at)
    wait(1s)
    expect_notice_in_the_clear(tab, 320, 568)
  }

  for control in ["Play the tape", "Skip to the sleeve"] {
    tab.tap(control)
    wait(1s)
    expect_notice_in_the_clear(tab, 320, 568)
  }

  tab.type("Title", "Late Bus")
  expect tab.is_visible("Silver tape: 87") and tab.texts(css(".sleeve-title")) == ["Late Bus"]
  expect_notice_in_the_clear(tab, 320, 568)
}

test "each of two tabs says so just while the name that it shows isn't the one that's saved" {
  set_time_limit(120s)
  pages = [finish_deal_1(), open_deal_1()]
  var saved = "", unsaved: List<Text?> = [none, none], is_full = false
  var rng = random.new(each(0..8))
  for _ in 0..30 {
    at = rng.below(2)
    match rng.below(10) {
      0 => {
        pages[at].reload()
        unsaved[at] = none
      }
      1..=3 => {
        is_full = not is_full
        for page in pages { page.set_storage_full(is_full) }
      }
      else => {
        name = Text(["A", "B"][rng.below(2)])
        pages[at].type("Your name", name)
        if is_full { unsaved[at] = name } else { (saved, unsaved[at]) = (name, none) }
      }
    }

    for tab, page in pages {
      if unsaved[tab] == saved { unsaved[tab] = none }
      expect page.value("Your name") == (unsaved[tab] else saved)
      expect says_not_saved(page) == (unsaved[tab] is not none)
    }
  }
}
