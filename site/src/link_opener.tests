import test_tabs { css, open_tab }
import ./game { Move }
import ./helpers/people { anas_link, link_to, open_as, sealed_lines }
import ./helpers/player { open_deal_1, tape_titles, warnings, win_deal_1 }
import ./helpers/recipes { Recipe, rewound, winning }
import ./helpers/saves { all_stored }

with test_tabs

const damaged = "The tape in that link is damaged, so it wasn't kept."

test "a damaged tape is refused, and the player's own is as it was" {
  again: List<Move> = [:rewind, :add(5, :left)]
  address = each(
    anas_link().first_bytes(anas_link().size - 1).text(),
    "/?deal=1#{link.forged(Recipe { ..winning, cards: winning.cards[..11] }.moves())}",
    "/?deal=1#{link.forged(Recipe { ..winning, then: again + again + again + again }.moves())}",
    "/?deal=1#{link.forged([Move.add(15, :right)] + winning.moves()[1..])}",
    Text("/?deal=1#tape=%E0%"),
    Text("/?deal=1#tap"),
  )
  tab = open_deal_1()
  tab.press("right")
  before = all_stored(tab)
  tab.visit(address)
  expect warnings(tab) == [damaged] and tab.address() == "/?deal=1"
  expect tape_titles(tab) == ["Lilac Motel"] and sealed_lines(tab) == []
  expect all_stored(tab) == before

  plain = open_tab("/?deal=1")
  expect warnings(plain) == [] and tape_titles(plain) == ["Lilac Motel"]
}

test "the word of a damaged link goes at the next whole one, or with its deal" {
  tab = open_as("Ben", ["/?deal=1#tape=", "/?deal=1#tape=x"])
  expect warnings(tab) == [damaged]
  if each(true, false) {
    tab.visit(anas_link())
  } else {
    tab.click("New deal")
    tab.back()
  }

  expect warnings(tab) == [] and tab.address() == "/?deal=1"
}

test "a link opens on the player's own tape, even in a tab that was showing a friend's" {
  tab = win_deal_1()
  tab.visit(link_to(rewound, "Cy"))
  tab.click("Cy")
  expect tab.is_visible("Demo tape: 48")
  tab.visit(anas_link())
  expect tab.is_visible("Gold tape: 106") and tab.count(css(".sender")) == 0
}

// The test clock's day is March 1, 2027.
test "a link whose deal is changed is damaged, and opens that deal, or else today's" {
  (query, opened, instead) = each(
    ("?deal=2", 2, ""),
    ("?deal=one", 20270301, " Here is today's deal."),
    ("", 20270301, " Here is today's deal."),
  )
  tab = open_tab(anas_link().replace("?deal=1", query))
  expect warnings(tab) == ["{damaged}{instead}"] and tab.address() == "/?deal={opened}"
  expect tab.stored_keys(:local) == []
}
