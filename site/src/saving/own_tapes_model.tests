// Two tabs work on two tapes while the storage fills and empties, beside a model of README.md's
// rule.
import random
import test_tabs { BrowserTab, css, wait }
import ../deck { DealNumber }
import ../helpers/player {
  finish_deal_1, open_deal_1, play_and_skip, says_not_saved, start_retake, tape_titles,
}
import ../helpers/saves { Layout, saved_library }
import ../library { Library }

with test_tabs

// Deal 1 starts out finished, and the other, which is the test clock's day, isn't begun.
const deals: List<DealNumber> = [1, 20270301]

// The model keeps each deal's tape in a Library of its own, just to make changes to it.
data ModelTab {
  page: BrowserTab,
  deal: DealNumber = 1,
  unsaved: Map<DealNumber, Library> = Map(),
  drops: Int = 0,
}

data Model { tabs: List<ModelTab>, saved: Map<DealNumber, Library>, is_full: Bool = false }

fn Model.seen_by(self, tab: ModelTab) -> Library {
  tab.unsaved.get(tab.deal) else @saved.get(tab.deal) else Library()
}

fn Model.save(edit self, at: Int, take changed: Library) {
  deal = @tabs[at].deal
  @tabs[at].unsaved[deal] = changed
  if @is_full { return }

  for number, tape in replace(edit @tabs[at].unsaved, Map()) {
    @saved[number] = tape
    edit other = @tabs[1 - at]
    if other.unsaved.swap_remove(number) is not none { other.drops += 1 }
  }
}

// Makes a change that suits the tape on the table. No two titles are the same.
fn Model.change(edit self, at: Int, step: Int, roll: Int) {
  (page, deal) = (@tabs[at].page, @tabs[at].deal)
  var tapes = @seen_by(@tabs[at])
  game = tapes.tape(deal).game()
  if game.is_flipped and roll == 0 {
    start_retake(page)
    expect tapes.record_over(tapes.tape(deal))
  } else if game.is_flipped {
    page.type("Title", "Step {step}")
    tapes.relabel(deal, :title("Step {step}"))
  } else if game.is_full() {
    play_and_skip(page)
    expect tapes.play(deal, :flip)
  } else if game.can_rewind() and roll == 0 {
    page.press("r")
    expect tapes.play(deal, :rewind)
  } else {
    page.press("1")
    page.press(if at == 0 { "left" } else { "right" })
    expect tapes.play(deal, :add(game.hand()[0].id, if at == 0 { :left } else { :right }))
  }

  @save(at, tapes)
}

fn Model.compare(self) {
  for deal in deals {
    expect saved_library(@tabs[0].page).tape(deal) == (@saved.get(deal) else Library()).tape(deal)
  }

  for tab in @tabs {
    tape = @seen_by(tab).tape(tab.deal)
    if tape.game().is_flipped {
      expect tab.page.texts(css(".sleeve-title")) == [tape.title()]
    } else {
      expect tape_titles(tab.page) == tape.game().side_a().map(song => song.title)
    }

    expect tab.page.count(css("[data-kind=warning]")) == tab.drops
    expect says_not_saved(tab.page) == not tab.unsaved.is_empty()
  }
}

test "two tabs save and show what the model does, whenever the storage fills" {
  set_time_limit(300s)
  pages = [finish_deal_1(layout: each(Layout.all)), open_deal_1()]
  for page in pages {
    page.click("Today")
    page.back()
  }

  var model = Model { tabs: pages.map(page => ModelTab { page }), saved: Map() }
  model.saved[1] = saved_library(pages[0])

  // A run takes seconds, so there are only a few. Widen this range for a longer search.
  var rng = random.new(each(20..36))
  for step in 0..40 {
    at = rng.below(2)
    edit tab = model.tabs[at]
    match rng.below(20) {
      0 => {
        tab.page.reload()
        (tab.unsaved, tab.drops) = (Map(), 0)
      }
      1..=4 => {
        if tab.deal == 1 { tab.page.forward() } else { tab.page.back() }
        tab.deal = deals[if tab.deal == 1 { 1 } else { 0 }]
      }
      5..=9 => {
        model.is_full = not model.is_full
        for page in pages { page.set_storage_full(model.is_full) }
      }
      else => model.change(at, step, rng.below(4))
    }

    model.compare()

    // If another tab's retake removes a field that's being typed in, Stet drops keys until a pause.
    wait(3s)
  }
}
