import test_tabs { BrowserTab, css, open_blank_tab, wait }
import ./helpers/player { add_card, open_deal_1, tape_titles }

with test_tabs

fn carry_to(tab: BrowserTab, held: Int, x: F64) {
  tab.point_at(css(".held:nth-child({held})"), 30.0, 60.0)
  tab.pointer_down()
  tab.point_at(css("#board"), x - 20.0, 140.0)
  tab.point_at(css("#board"), x, 120.0)
}

test "a card that's dropped on either half of the board goes to that end" {
  set_time_limit(120s)
  tab = open_deal_1()
  tab.resize(1280, 800)
  add_card(tab, "Lilac Motel", "right")
  carry_to(tab, 2, 200.0)
  expect tab.count(css(".slot.left.aimed")) == 1 and tab.count(css(".carried")) == 1
  tab.pointer_up()
  carry_to(tab, 2, 1000.0)
  tab.pointer_up()
  expect tape_titles(tab) == ["Unsent Letters", "Lilac Motel", "November Again"]
  expect tab.count(css(".aimed, .carried")) == 0
}

test "a drag that's canceled, or that ends off the board, adds nothing" {
  set_time_limit(120s)
  tab = open_deal_1()
  carry_to(tab, 2, 200.0)
  tab.press("escape")
  tab.pointer_up()
  carry_to(tab, 2, 200.0)
  tab.point_at(css(".legend"), 200.0, 20.0)
  tab.pointer_up()
  expect tape_titles(tab) == [] and tab.count(css(".aimed, .carried")) == 0
}

test "a card that a key adds during a drag isn't added again by the drop" {
  set_time_limit(120s)
  tab = open_deal_1()
  carry_to(tab, 2, 200.0)
  tab.press("right")
  tab.pointer_up()
  expect tape_titles(tab) == ["Smoke Signal"] and tab.count(css(".aimed, .carried")) == 0
}

test "a drag leaves no mark when a key fills the tape during it" {
  set_time_limit(120s)
  tab = open_deal_1()
  for _ in 0..11 { tab.press("right") }
  carry_to(tab, 2, 200.0)
  tab.press("right")
  tab.pointer_up()
  tab.press("r")
  expect tape_titles(tab).size == 11 and tab.count(css(".aimed, .carried")) == 0
}

test "a finger drags a card once it has rested on it, and before that it only scrolls" {
  set_time_limit(120s)
  tab = open_blank_tab()
  tab.add_touch_screen()
  tab.resize(390, 800)
  tab.visit("/?deal=1")
  for (rest, card_count) in [(0ms, 0), (600ms, 1)] {
    tab.finger_down(css(".held:nth-child(2)"), 30.0, 60.0)
    wait(rest)
    tab.finger_move(css("#board"), 60.0, 100.0)
    tab.finger_up()
    expect tape_titles(tab).size == card_count
  }

  expect tape_titles(tab) == ["Smoke Signal"] and tab.count(css(".aimed, .carried")) == 0
}
