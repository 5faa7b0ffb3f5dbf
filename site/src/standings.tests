import test_tabs { css }
import ./people { anas_link, link_to, open_as, play, sealed_lines, standings }
import ./player { level, other_winner, rewound, win_deal_1, winning }

with test_tabs

test "there are standings only after the player's take, and only with a friend's tape" {
  tab = win_deal_1()
  expect tab.count(css("#standings")) == 0
  tab.visit(link_to(rewound, "Cy"))
  expect standings(tab) == ["1 You 106", "2 The DJ 87", "3 Cy 48"]

  sealed = open_as("Ben", [anas_link()])
  expect sealed_lines(sealed).size == 1 and sealed.count(css("#standings")) == 0
}

test "equal totals share a place, and a retake has none" {
  set_time_limit(120s)
  tab = open_as("Ben", [anas_link()])
  play(tab, level)
  expect tab.texts(css(".notes h2")) == ["Silver tape: 87"]
  expect standings(tab) == ["1 Ana 106", "2 You 87", "2 The DJ 87"]

  tab.visit(link_to(rewound, ""))
  tab.visit(link_to(other_winner, "Cy"))
  tab.visit(link_to(winning, "Ana", retakes: 1))
  expect standings(tab)
    == ["1 Ana 106", "1 Cy 106", "3 You 87", "3 The DJ 87", "5 A friend 48", "Ana (take 2) 106"]
  expect people.shelf_rows(tab) == ["Beach Radio Mix Deal no. 1 4 from friends 87 Silver"]
}
