// Tabs that save at the same instant. A page test takes one step at a time, so here each tab has a
// browser of its own, and learns of the others' writes only once they've all acted.
import random
import test_tabs { BrowserTab, css, wait }
import ../deck { DealNumber }
import ../helpers/people {
  friends_listed, link_to, open_as, remove_friend, sealed_lines, standings,
}
import ../helpers/player { play, says_not_saved }
import ../helpers/recipes { level, other_winner, winning }
import ../helpers/saves { all_stored, store_tapes, writes_between }

with test_tabs

fn at_once(tabs: [BrowserTab], act: fn(Int)) {
  before = all_stored(tabs[0])
  for at in 0..tabs.size { act(at) }
  for (key, text) in tabs.flat_map(tab => writes_between(before, all_stored(tab))) {
    for tab in tabs { tab.store(:local, key, text) }
  }
}

test "links that are opened at once are all kept, after the rest, and in one order in every tab" {
  set_time_limit(300s)
  tabs = ["one", "two", "three"].map(person => open_as(person, ["/?deal=1"]))
  deals: List<DealNumber> = [1, 2]
  for tab in tabs {
    store_tapes(tab, deals.map(number => level.tape(number: number)))
  }

  var rng = random.new(each(0..4))
  var open_deals = [0, 0, 0], kept: List<List<Text>> = [[], []]
  for _ in 0..6 {
    // No tape is both opened and removed in one instant, since either outcome would be right.
    leaving = Text(["Ana", "Cy", "Di", "Ed"][rng.below(4)])
    arriving = ["Ana", "Cy", "Di", "Ed"].filter(name => name != leaving)
    acts = List.filled_by(3, _ => (rng.below(2), Text(arriving[rng.below(3)])))
    is_removing = kept[open_deals[0]].has(leaving)

    var arrived = [Set<Text>(), Set<Text>()]
    for at, (deal, name) in acts {
      if at == 0 and is_removing {
        kept[open_deals[0]].retain(other => other != leaving)
        continue
      }

      open_deals[at] = deal
      if not kept[deal].has(name) { arrived[deal].add(name) }
    }

    at_once(tabs, at => {
      if at == 0 and is_removing {
        remove_friend(tabs[at], leaving)
      } else {
        tabs[at].visit(link_to(winning, acts[at].1, number: deals[acts[at].0]))
      }
    })

    for deal, number in deals {
      fresh = open_as("one", ["/?deal={number}"])
      listed = friends_listed(fresh)
      fresh.close()
      expect listed.size == kept[deal].size + arrived[deal].size
      expect listed[..kept[deal].size] == kept[deal] and arrived[deal].all(name => listed.has(name))
      for at, tab in tabs {
        expect open_deals[at] != deal or friends_listed(tab) == listed
        expect not says_not_saved(tab)
      }

      kept[deal] = listed
    }

    wait(Duration.from_ms(rng.below(2)))
  }
}

test "a tape that's removed stays removed, though its link's tab is still open" {
  set_time_limit(120s)
  tabs = ["Di's", "Ana's", "Cy's"].map(person => open_as(person, ["/?deal=1"]))
  links = [link_to(level, "Di"), link_to(winning, "Ana"), link_to(other_winner, "Cy")]
  at_once(tabs, at => if at == 0 { tabs[at].visit(links[at]) })
  at_once(tabs, at => if at > 0 { tabs[at].visit(links[at]) })
  listed = sealed_lines(tabs[0])
  expect listed[0] == "Di scored 87" and listed[1..].sorted() == ["Ana scored 106", "Cy scored 106"]
  expect tabs.all(tab => sealed_lines(tab) == listed)

  at_once(tabs, at => if at == 2 { play(tabs[at], level) })
  at_once(tabs, at => if at == 2 { remove_friend(tabs[at], "Ana") })
  for _ in 0..2 {
    for tab in tabs {
      expect standings(tab) == ["1 Cy 106", "2 You 87", "2 Di 87", "2 The DJ 87"]
    }

    at_once(tabs, at => tabs[at].reload())
  }
}

test "moves that are made at once in different deals are all kept, in one order in every tab" {
  set_time_limit(120s)
  tabs = ["1", "2", "3"].map(deal => open_as("Tab {deal}", ["/?deal={deal}"]))
  at_once(tabs, at => if at == 1 { tabs[at].press("right") })
  for _ in 0..2 { at_once(tabs, at => tabs[at].press("right")) }
  for tab in tabs {
    tab.click("Shelf")
    expect tab.texts(css(".spine small")) == ["Deal no. 3", "Deal no. 1", "Deal no. 2"]
    expect tab.texts(css(".standing")) == ["2 of 12", "2 of 12", "3 of 12"]
  }
}
