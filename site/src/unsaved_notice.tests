import test_tabs { BrowserTab, css, role, wait }
import ./helpers/phone { is_in_sight, open_phone, tap_card }
import ./helpers/player { add_card, open_deal_1, says_not_saved, tape_titles }
import ./helpers/recipes { level }

with test_tabs

test "unsaved work is said to be so until it's saved, and that can't be dismissed" {
  tab = open_deal_1()
  add_card(tab, "Lilac Motel", "right")
  buttons = tab.count(role(:button))
  tab.set_storage_full(true)
  add_card(tab, "Smoke Signal", "right")
  tab.press("escape")
  wait(1h)
  expect says_not_saved(tab) and tab.count(role(:button)) == buttons

  tab.click("New deal")
  expect says_not_saved(tab)
  tab.press("right")
  expect says_not_saved(tab)
  tab.set_storage_full(false)
  tab.press("right")
  expect not says_not_saved(tab)

  tab.reload()
  expect tape_titles(tab).size == 2
  tab.back()
  expect tape_titles(tab) == ["Lilac Motel", "Smoke Signal"]
}

fn expect_notice_in_the_clear(tab: BrowserTab, width: Int, height: Int) {
  notice = tab.bounding_box(css("[role=alert]", showing: "couldn't be saved"))
  expect is_in_sight(notice, width, height)
  for box in tab.bounding_boxes(css("button, input, .cards li, #sleeve")) {
    expect not box.overlaps(notice)
  }
}

test "on a small phone, the notice is in sight on every screen, and covers no card or control" {
  set_time_limit(300s)
  tab = open_phone(320, 568)
  tab.set_storage_full(true)
  for at in 0..12 {
    tap_card(tab, level, at)
    wait(1s)
    expect_notice_in_the_clear(tab, 320, 568)
  }

  for control in ["Play the tape", "Skip to the sleeve"] {
    tab.tap(control)
    wait(1s)
    expect_notice_in_the_clear(tab, 320, 568)
  }

  tab.type("Title", "Late Bus")
  expect tab.is_visible("Silver tape: 87") and tab.texts(css(".sleeve-title")) == ["Late Bus"]
  expect_notice_in_the_clear(tab, 320, 568)
}
