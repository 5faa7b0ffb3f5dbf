// Chromium puts off writing to the disk by a minute for every 170 KB that a page has stored. So for
// a killed browser to lose only a minute, no save may grow with the shelf.
import test_tabs { BrowserTab }
import ../helpers/people { anas_link, open_as, remove_friend }
import ../helpers/player { play, start_retake }
import ../helpers/recipes { rewound, winning }
import ../helpers/saves { Layout, all_stored, older_friends_list, store_tapes, writes_between }

with test_tabs

test "whatever the player does, little is written, however much has been saved before" {
  set_time_limit(300s)
  (count, layout) = each((0, Layout.filed), (100, Layout.filed), (100, Layout.older))
  tab = open_as("Ben", ["/?deal=1"])
  tapes = List.filled_by(count, at => winning.tape(number: at + 2))
  senders = List.filled_by(count / 10, at => ("Friend {at}", winning)) + [("Cy", winning)]
  store_tapes(tab, tapes, layout: layout)
  tab.store(:local, "friends", older_friends_list(senders))

  expect_small_writes(tab, () => tab.visit(anas_link()))
  expect_small_writes(tab, () => play(tab, rewound))
  for field in ["Title", "Made for", "Your name"] {
    expect_small_writes(tab, () => tab.type(field, "Late Bus"))
  }

  expect_small_writes(tab, () => tab.click("Bubbles"))
  expect_small_writes(tab, () => remove_friend(tab, "Cy"))
  expect_small_writes(tab, () => start_retake(tab))
}

fn expect_small_writes(tab: BrowserTab, act: fn()) {
  before = all_stored(tab)
  act()
  written =
    writes_between(before, all_stored(tab)).sum(((key, text)) => key.size + (text?.size else 0))
  expect 0 < written < 1000
}
