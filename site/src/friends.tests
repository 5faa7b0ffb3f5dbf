import test_tabs { css, open_tab, role }
import ./helpers/people { anas_link, link_to, open_as, sealed_lines }
import ./helpers/player { tape_titles, warnings, win_deal_1 }
import ./helpers/recipes { rewound, winning }
import ./helpers/saves { all_stored }

with test_tabs

test "a challenge opens its deal for a friend, with the sender's tape sealed" {
  ana = win_deal_1()
  ana.type("Title", "夏 & <Rain> 100%")
  ana.type("Made for", "Ben")
  ana.click("Sunburst")
  ana.type("Your name", "Ana")
  ana.click("Challenge a friend")
  (sentence, some(address)) = (ana.copied() else "").cut_text(" http") else panic("there's no link")
  expect sentence == "I scored 106 at Both Sides of the Tape (Deal no. 1). Your turn:"
  expect address.ends_with(anas_link())

  before = all_stored(ana)
  ana.visit(anas_link())
  expect ana.is_visible("Gold tape: 106") and ana.address() == "/?deal=1"
  expect ana.count(css(".standings")) == 0 and all_stored(ana) == before

  ben = open_tab(anas_link(), browser: "Ben")
  for _ in 0..2 {
    expect tape_titles(ben) == [] and ben.is_visible(role(:img, "3 pencils left"))
    expect ben.texts(css("#target b")) == ["87"] and sealed_lines(ben) == ["Ana scored 106"]
    expect ben.address() == "/?deal=1" and warnings(ben) == []
    expect ben.stored_keys(:local).all(key => key.starts_with("friend/"))
    ben.reload()
  }
}

test "sealed tapes are listed as they arrived, each in its own deal" {
  tab = open_as("Ben", [link_to(rewound, ""), anas_link(), link_to(winning, "Ana", retakes: 1)])
  tab.visit(anas_link())
  expect sealed_lines(tab) == ["A friend scored 48", "Ana scored 106", "Ana scored 106 (take 2)"]
  tab.visit("/?deal=2")
  expect sealed_lines(tab) == []
}

test "a friend's tape's key and text are pinned, and a new one goes after it though the clock is behind" {
  tab = open_as("Ben", [link_to(rewound, "Zoë/2", retakes: 1)])
  key = "friend/1/1/0R1R3L6L5R7L2L10R4R9R8R12LW12RF/Zoë/2"
  moves = `[{"add":[0,"right"]},{"add":[1,"right"]},{"add":[3,"left"]},{"add":[6,"left"]},`
    + `{"add":[5,"right"]},{"add":[7,"left"]},{"add":[2,"left"]},{"add":[10,"right"]},`
    + `{"add":[4,"right"]},{"add":[9,"right"]},{"add":[8,"right"]},{"add":[12,"left"]},`
    + `"rewind",{"add":[12,"right"]},"flip"]`
  sent = `{"sent":{"number":1,"name":"Zoë/2","retakes":1,"moves":`
    + moves
    + `},"label":{"title":"","recipient":"","cover":"skyline"},"arrived":`
  expect tab.stored(:local, key)?.first_bytes(sent.size) == sent

  tab.store(:local, key, sent + "9000000000000}")
  for name in ["Cy", "Ana"] { tab.visit(link_to(winning, name)) }
  tab.reload()
  expect sealed_lines(tab) == ["Zoë/2 scored 48 (take 2)", "Cy scored 106", "Ana scored 106"]
}
