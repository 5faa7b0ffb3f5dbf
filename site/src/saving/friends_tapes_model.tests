// Two tabs receive and remove friends' tapes while the storage fills and empties, beside a model of
// README.md's rule.
import random
import test_tabs { BrowserTab, css, wait }
import ../helpers/people { friends_listed, link_to, remove_friend }
import ../helpers/player { finish_deal_1, open_deal_1, says_not_saved }
import ../helpers/recipes { Recipe, level, rewound, winning }
import ../helpers/saves { older_friends_list }
import ../label { Label }

with test_tabs

// They're in the order of their totals.
const senders: List<(Text, Recipe)> = [("Ana", winning), ("Cy", level), ("Di", rewound)]

// The model knows a friend's tape by its title, which is none if the tape isn't kept.
data ModelTab { page: BrowserTab, unsaved: Map<Text, Text?> = Map() }

data Model {
  tabs: List<ModelTab>,
  saved: Map<Text, Text?> = Map(),
  is_full: Bool = false,
  // Only the first tab labels the player's own tape.
  own_saved: Text = "Keep the Key Mix",
  own_unsaved: Text? = none,
}

fn Model.saved_title(self, name: Str) -> Text? { @saved.get(name) else none }

fn Model.title(self, at: Int, name: Str) -> Text? {
  @tabs[at].unsaved.get(name) else @saved_title(name)
}

// A removal needs no room, unless it's of Di's tape, which is in an earlier release's list.
fn Model.save(edit self, at: Int) {
  for name, title in replace(edit @tabs[at].unsaved, Map()) {
    if @is_full and (title is not none or name == "Di") {
      @tabs[at].unsaved[name] = title
      continue
    }

    if title != @saved_title(name) { @tabs[1 - at].unsaved.swap_remove(name) }
    @saved[name] = title
  }
}

fn Model.change(edit self, at: Int, name: Str, title: Text?) {
  @tabs[at].unsaved[name] = title
  if title == @saved_title(name) { @tabs[at].unsaved.swap_remove(name) }
  @save(at)
}

// Opening a sleeve is slow, so only one friend's title is read at each step.
fn Model.compare(self, at: Int, opened: Str) {
  page = @tabs[at].page
  kept = senders.map(sender => sender.0).filter(name => @title(at, name) is not none)
  expect friends_listed(page) == kept
  if @title(at, opened) is some(title) {
    page.click(opened)
    expect page.texts(css(".sleeve-title")) == [title]
    page.click("Back to mine")
  }

  own = if at == 0 { @own_unsaved else @own_saved } else { @own_saved }
  expect page.texts(css(".sleeve-title")) == [own] and page.count(css("[data-kind=warning]")) == 0
  expect says_not_saved(page)
    == (not @tabs[at].unsaved.is_empty() or (at == 0 and @own_unsaved is not none))
}

test "two tabs keep and show the friends' tapes that the model does, whenever the storage fills" {
  set_time_limit(300s)
  pages = [finish_deal_1(), open_deal_1()]
  var model = Model { tabs: pages.map(page => ModelTab { page }) }
  pages[0].store(:local, "friends", older_friends_list([("Di", rewound)]))
  pages[1].reload()
  model.saved["Di"] = "Unsent Letters Mix"

  // A run takes seconds, so there are only a few. Widen this range for a longer search.
  var rng = random.new(each(0..6))
  for step in 0..30 {
    at = rng.below(2)
    (name, recipe) = senders[rng.below(senders.size)]
    match rng.below(20) {
      0 | 1 => {
        pages[at].reload()
        model.tabs[at].unsaved.clear()
        if at == 0 { model.own_unsaved = none }
      }
      2..=6 => {
        model.is_full = not model.is_full
        for page in pages { page.set_storage_full(model.is_full) }
      }
      7..=9 => {
        pages[0].type("Title", "{step}")
        model.own_unsaved = "{step}"
        if not model.is_full { (model.own_saved, model.own_unsaved) = ("{step}", none) }
        model.save(0)
      }
      10..=13 if model.title(at, name) is not none => {
        remove_friend(pages[at], name)
        model.change(at, name, none)
      }
      else => {
        title = "Mix {rng.below(2)}"
        pages[at].visit(link_to(recipe, name, label: Label { title }))
        model.change(at, name, title)
      }
    }

    for tab in 0..2 { model.compare(tab, name) }
    wait(3s)
  }
}
