// What the page tests share. They mostly play deal 1, whose cards come in this order.
//
//   Front                         Back
//   Lilac Motel     Dreamy 100    Night Swim     Dreamy 100
//   Smoke Signal    Fierce 120    Windows Down   Sunny  120
//   Unsent Letters  Blue   100    Neon Tears     Blue   100
//   November Again  Blue    80    Bad Penny      Fierce 120
//   Sleep Walker    Dreamy 120    Easy Does It   Sunny  100
//   Teeth First     Fierce 160    Hey, Marisol!  Sunny  120
//   Low Tide        Blue    60    Wolf at Noon   Fierce 120
//   Wrong Number    Blue    80    Red Light Run  Fierce 140
//   Half Asleep     Dreamy  80    Last Bus Home  Blue    60
//   Soft Static     Dreamy 100    Peach Season   Sunny  100
//   Riot Diet       Fierce 160    Engine Fire    Fierce 160
//   Rain on Tin     Blue    80    Platform Nine  Blue   100
//   Keep the Key    Blue   100    Spit & Sparks  Fierce 140
//   Moth & Lamp     Dreamy  80    Slow Orbit     Dreamy  80
//   Beach Radio     Sunny  140    Cold Coffee    Blue    60
//   Blown Fuse      Fierce 140    Kick the Door  Fierce 140
import test_tabs { BrowserTab, css, open_tab }
import ./game { CardId, Move }

// The sound is off, since it would move a test to Chromium, which is far slower.
pub fn open_deal_1() -> BrowserTab {
  tab = open_tab("/?deal=1")
  tab.store(:local, "sound", "false")
  tab
}

pub fn add_card(tab: BrowserTab, title: Str, end: Str) {
  tab.click(css(".held[aria-label^=\"{title},\"]"))
  tab.click("Add to the {end} end")
}

pub fn tape_titles(tab: BrowserTab) -> List<Text> { tab.texts(css(".cards .title")) }

pub fn hand_titles(tab: BrowserTab) -> List<Text> { tab.texts(css(".hand .title")) }

// Side A is then 60, 80, 100, 120 for a Build of 18, and a last song that is in no run.
pub fn add_five(tab: BrowserTab) {
  add_card(tab, "Lilac Motel", "right")
  add_card(tab, "Smoke Signal", "right")
  add_card(tab, "November Again", "left")
  add_card(tab, "Low Tide", "left")
  add_card(tab, "Teeth First", "right")
}

// This goes on to fill the tape, whose sides are then the two lists below.
pub fn add_twelve(tab: BrowserTab) {
  add_five(tab)
  add_card(tab, "Wrong Number", "left")
  add_card(tab, "Unsent Letters", "left")
  add_card(tab, "Riot Diet", "right")
  add_card(tab, "Sleep Walker", "right")
  add_card(tab, "Soft Static", "right")
  add_card(tab, "Half Asleep", "right")
  add_card(tab, "Keep the Key", "left")
}

// A tape's cards in the order that they're added. Each is given by its row in the list above, from
// 0, and `ends` has an L or an R for each. `then` has any moves that follow those.
pub data Recipe { cards: List<CardId>, ends: Text, then: List<Move> = [] }

pub fn Recipe.moves(self, is_played: Bool = true) -> List<Move> {
  var moves = List.filled_by(@cards.size, at => {
    Move.add(@cards[at], if @ends[at] == 'L' { :left } else { :right })
  })

  moves.extend(@then)
  if is_played { moves.push(:flip) }
  moves
}

// This is the tape that add_twelve makes.
pub const losing = Recipe { cards: [0, 1, 3, 6, 5, 7, 2, 10, 4, 9, 8, 12], ends: "RRLLRLLRRRRL" }

// Side A has a Build of four and two pairs, for 22. Side B has a Groove of five, a Mood run of five
// and a pair, for 42, which is doubled.
pub const winning = Recipe { cards: [0, 4, 3, 6, 7, 2, 9, 10, 11, 12, 1, 5], ends: "RRLLLRRLRLLL" }

// These three score 30 + 76, 17 + 70, which is level with the DJ, and 28 + 20.
pub const other_winner = Recipe {
  cards: [3, 0, 4, 6, 5, 1, 9, 2, 11, 7, 12, 10],
  ends: "RRRLLLRRRRRR",
}

pub const level = Recipe { cards: [2, 0, 4, 1, 3, 6, 9, 5, 11, 7, 10, 14], ends: "RLLRRRLRLLLL" }
pub const rewound = Recipe { ..losing, then: [:rewind, :add(12, :right)] }

// Loading a tape is much quicker than making it.
pub fn load_deal_1(recipe: Recipe, is_played: Bool = false) -> BrowserTab {
  moves = recipe.moves(is_played: is_played).map(move => match move {
    :add(card, end) => "\{\"add\": [{card}, \"{end.name}\"]}"
    :rewind => Text(`"rewind"`)
    :flip => Text(`"flip"`)
  })

  tab = open_deal_1()
  tab.store(:local, "tapes", `{"tapes": [{"number": 1, "moves": [` + moves.join(",") + `]}]}`)
  tab
}

pub fn finish_deal_1() -> BrowserTab { load_deal_1(losing, is_played: true) }

pub fn win_deal_1() -> BrowserTab { load_deal_1(winning, is_played: true) }

// Three Blue songs score 6, a Build of four 18, a Fierce pair 2 and three Dreamy songs 6, for 32.
pub const side_a: List<Text> = [
  "Keep the Key", "Unsent Letters", "Wrong Number", "Low Tide", "November Again", "Lilac Motel",
  "Smoke Signal", "Teeth First", "Riot Diet", "Sleep Walker", "Soft Static", "Half Asleep",
]

// Two Sunny pairs score 2 each and three Fierce songs score 6, which is doubled to 20.
pub const side_b: List<Text> = [
  "Last Bus Home", "Peach Season", "Easy Does It", "Engine Fire", "Hey, Marisol!", "Windows Down",
  "Night Swim", "Bad Penny", "Wolf at Noon", "Red Light Run", "Neon Tears", "Spit & Sparks",
]
