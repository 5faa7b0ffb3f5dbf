// Tabs that take turns to save, and tabs that miss a save, as a frozen one does.
import test_tabs { css, open_tab, role }
import ../game { Move }
import ../helpers/people { anas_link, link_to, open_as, sealed_lines }
import ../helpers/player { add_card, finish_deal_1, open_deal_1, tape_titles }
import ../helpers/recipes { losing, other_winner, rewound }
import ../helpers/saves { Layout, all_stored, saved_library, store_all, store_tapes }
import ../label { Label }
import ../library { Mixtape }

with test_tabs

test "two tabs make one tape, and share its pencils" {
  (first, second) = (open_deal_1(), open_deal_1())
  add_card(first, "Smoke Signal", "left")
  add_card(second, "Lilac Motel", "left")
  first.click("Rewind")
  second.click("Rewind")
  expect tape_titles(first) == [] and first.is_visible(role(:img, "1 pencil left"))
}

test "a label or a retake in one tab leaves the tape that another tab is making" {
  set_time_limit(120s)
  (first, second) = (finish_deal_1(layout: each(Layout.all)), open_tab("/?deal=4711"))
  add_card(second, "Low Tide", "left")
  first.type("Title", "Keeper")
  add_card(second, "Bad Penny", "right")
  expect first.texts(css(".sleeve-title")) == ["Keeper"] and first.is_visible("Demo tape: 52")

  first.click("Record over it")
  add_card(second, "Teeth First", "left")
  first.click("Record over")
  second.reload()
  expect tape_titles(second) == ["Teeth First", "Low Tide", "Bad Penny"]
  expect tape_titles(first) == [] and first.is_visible("Add to the left end")
}

test "a tab that missed another's save moves on what's saved, and not on what it shows" {
  tab = open_deal_1()
  add_card(tab, "Lilac Motel", "left")
  again: List<Move> = [:add(0, :left), :rewind]
  spent = Mixtape(1, again + again + again + [:add(1, :left)], Label {}, 0)
  other = Mixtape(2, [], Label {}, 0)
  store_tapes(tab, [spent, other], layout: each(Layout.all), is_heard: false)
  tab.click("Rewind")
  tab.reload()
  expect tape_titles(tab) == ["Smoke Signal"] and tab.is_visible("No pencils left.")
  expect saved_library(tab).tapes == [spent, other]
}

test "a tab that missed another's label changes only the part that's edited in it" {
  set_time_limit(120s)
  (control, title, dedication, cover) = each(
    ("Title", "New", "for Robin", "Bubbles"),
    ("Made for", "Keeper", "for New", "Bubbles"),
    ("Sunburst", "Keeper", "for Robin", "Sunburst"),
  )
  layout = each(Layout.all)
  tab = finish_deal_1(layout: layout)
  label = Label { title: "Keeper", recipient: "Robin", cover: :bubbles }
  store_tapes(tab, [losing.tape(label: label)], layout: layout, is_heard: false)
  if control == "Sunburst" { tab.click(control) } else { tab.type(control, "New") }
  tab.reload()
  expect tab.texts(css(".sleeve-title, .dedication, .segmented [aria-pressed=true]"))
    == [title, dedication, cover]
}

test "a tab that missed another's link keeps that tape beside its own" {
  tab = open_as("Ben", [anas_link()])
  theirs = open_as("Di", [anas_link(), link_to(other_winner, "Cy")])
  store_all(tab, all_stored(theirs), is_heard: false)
  if each(true, false) { tab.visit(anas_link()) }
  tab.visit(link_to(rewound, ""))
  expect sealed_lines(tab) == ["Ana scored 106", "Cy scored 106", "A friend scored 48"]
}

test "a tab that missed a tape's removal brings it back at its link" {
  tab = open_as("Ben", [anas_link()])
  store_all(tab, all_stored(open_as("Di", [])), is_heard: false)
  tab.visit(anas_link())
  tab.reload()
  expect sealed_lines(tab) == ["Ana scored 106"]
}
