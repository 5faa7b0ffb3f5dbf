import test_tabs { BrowserTab, css, open_tab, wait }
import ./deck { DealNumber, deal }
import ./helpers/people { anas_link, link_to, open_as, sealed_lines }
import ./helpers/player {
  add_cards, finish_deal_1, load_deal_1, open_deal_1, play_and_skip, shelf_rows,
}
import ./helpers/recipes { level, losing, other_winner, winning }
import ./label { Label }

// A search of all the deals found these two. Their first six cards look alike, and yet each of the
// six has a different hidden tempo. A hand holds four, so two cards can go on the tape.
const twins: List<DealNumber> = [16172663, 23287896]

test "the twin deals look alike, and differ in every hidden tempo" {
  for id in 0..6 {
    (ours, theirs) = (deal(twins[0])[id], deal(twins[1])[id])
    expect ours.front == theirs.front and ours.back.mood == theirs.back.mood
    expect ours.back.tempo != theirs.back.tempo
  }

  // Cards 1, 3 and 4 have Fierce backs. Card 1's flows into card 3's in one deal, and into card 4's
  // in the other.
  tempos = twins.map(number => [1, 3, 4].map(id => Int(deal(number)[id].back.tempo)))
  expect tempos == [[6, 4, 5], [4, 5, 6]]
}

// What's drawn without words, such as a meter's bars or a bracket's width, is in the attributes.
fn markup(tab: BrowserTab, selector: Str) -> List<Text> {
  var lines = [
    "class", "style", "title", "aria-label", "data-tip", "d", "y", "height", "fill",
  ].filter_map(name => tab.attribute(css(selector), name).map(value => "{name}={value}"))
  for child in 1..=tab.count(css("{selector} > *")) {
    lines.extend(markup(tab, "{selector} > :nth-child({child})"))
  }

  lines
}

// The deal's number and the DJ's total are meant to differ.
fn shown(tab: BrowserTab, number: DealNumber) -> List<Text> {
  target = tab.texts(css("#target b"))[0]
  words = tab.screen().replace("{number}", "N").replace("DJ's {target}", "DJ's N").lines()
  words.map(line => Text(line)) + markup(tab, "#board") + markup(tab, ".middle")
}

test "before the flip, the page is the same for both twins" with test_tabs {
  set_time_limit(300s)
  tabs = twins.map(number => open_tab("/?deal={number}", browser: "{number}"))
  for tab in tabs { tab.store(:local, "sound", "false") }

  // Each line has the keys to press, and how many hopes and hints at hopes there then are.
  steps: List<(Str, Int)> = [
    ("2 right 3", 2), ("right 3", 3), ("r 4 left 3", 3), ("r r 2 left 4", 2), ("right", 1),
  ]
  for (keys, hope_count) in steps {
    for tab in tabs {
      for key in keys.words() { tab.press(key) }
    }

    expect tabs[0].count(css(".hope, .hope-gain")) == hope_count
    expect shown(tabs[0], twins[0]) == shown(tabs[1], twins[1])
  }
}

test "a full tape that's yet to be played shows only its fronts and its backs' moods"
    with test_tabs {
  set_time_limit(120s)
  tab = open_deal_1()
  add_cards(tab, losing)
  cards = [
    "100 Keep the Key 120–160", "100 Unsent Letters 60–100", "80 Wrong Number 120–160",
    "60 Low Tide 120–160", "80 November Again 120–160", "100 Lilac Motel 80–120",
    "120 Smoke Signal 100–140", "160 Teeth First 100–140", "160 Riot Diet 120–160",
    "120 Sleep Walker 100–140", "100 Soft Static 100–140", "80 Half Asleep 60–100",
  ]
  board = [
    "A The fronts play left to right 32 points",
    "Mood +6 Build +18 Mood +2 Mood +6",
    cards.join(" "),
    "Fierce +12? Sunny +4? Sunny +4?",
    "B Tabs show the backs, which play in reverse for double",
  ]
  desk = [
    "The tape is full Play the tape Once it plays, there's no rewinding.",
    "Beat the DJ's 87, over both sides",
    "12 of 12 on the tape · 0 still to draw",
  ]
  expect tab.texts(css("#board, .middle")) == [board.join(" "), desk.join(" ")]
}

test "the desk under a full tape looks the same whether the tape would win or lose" with test_tabs {
  set_time_limit(120s)
  looks = [winning, losing].map(recipe => {
    tab = load_deal_1(recipe)
    expect tab.is_visible("The tape is full")
    tab.texts(css(".middle")) + markup(tab, ".middle")
  })

  expect looks[0] == looks[1]
}

test "as side B plays, a tempo shows only once its song has begun" with test_tabs {
  set_time_limit(120s)
  tab = finish_deal_1()
  tab.click("Listen again")
  wait(13s)
  tempos = "60 100 100 160 120 120 100 120 120 140 100 140".words().list()
  for begun in 0..=12 {
    expect tab.texts(css(".cards .bpm")).join(" ") == tempos[..begun].join(" ")
    expect tab.count(css(".cards .meter")) == begun
    expect tab.texts(css(".unheard")) == List.filled(12 - begun, Text("?"))
    wait(1s)
  }
}

test "until Play, the page and the shelf are the same for two friends' tapes with one total"
    with test_tabs {
  set_time_limit(300s)
  other_label = Label { title: "Late Bus", recipient: "Di", cover: :bubbles }
  tabs = [
    open_as("Ben", [anas_link()]),
    open_as("Di", [link_to(other_winner, "Ana", label: other_label)]),
  ]
  for turn in 0..=12 {
    expect sealed_lines(tabs[0]) == ["Ana scored 106"] and tabs[0].screen() == tabs[1].screen()
    expect markup(tabs[0], "#sealed") == markup(tabs[1], "#sealed")
    if turn % 6 == 0 { expect shelf_rows(tabs[0]) == shelf_rows(tabs[1]) }
    if turn == 12 { break }
    for tab in tabs { add_cards(tab, level, from: turn, to: turn + 1) }
  }

  for tab in tabs {
    play_and_skip(tab)
    expect tab.is_visible("Silver tape: 87")
  }
}
