// The tapes that the tests make. They're mostly of deal 1, whose cards come in this order.
//
//   Front                         Back
//   Lilac Motel     Dreamy 100    Night Swim     Dreamy 100
//   Smoke Signal    Fierce 120    Windows Down   Sunny  120
//   Unsent Letters  Blue   100    Neon Tears     Blue   100
//   November Again  Blue    80    Bad Penny      Fierce 120
//   Sleep Walker    Dreamy 120    Easy Does It   Sunny  100
//   Teeth First     Fierce 160    Hey, Marisol!  Sunny  120
//   Low Tide        Blue    60    Wolf at Noon   Fierce 120
//   Wrong Number    Blue    80    Red Light Run  Fierce 140
//   Half Asleep     Dreamy  80    Last Bus Home  Blue    60
//   Soft Static     Dreamy 100    Peach Season   Sunny  100
//   Riot Diet       Fierce 160    Engine Fire    Fierce 160
//   Rain on Tin     Blue    80    Platform Nine  Blue   100
//   Keep the Key    Blue   100    Spit & Sparks  Fierce 140
//   Moth & Lamp     Dreamy  80    Slow Orbit     Dreamy  80
//   Beach Radio     Sunny  140    Cold Coffee    Blue    60
//   Blown Fuse      Fierce 140    Kick the Door  Fierce 140
import ../deck { DealNumber, deal }
import ../game { CardId, End, Move }
import ../label { Label }
import ../library { Mixtape }
import ../takes { Take }

// A tape's cards in the order that they're added. Each is given by its row in the list above, from
// 0, and `ends` has an L or an R for each. `then` has any moves that follow those.
pub data Recipe { cards: List<CardId>, ends: Text, then: List<Move> = [] }

pub fn Recipe.end(self, at: Int) -> End {
  if @ends[at] == 'L' { :left } else { :right }
}

pub fn Recipe.title(self, at: Int) -> Text { deal(1)[@cards[at]].front.title }

pub fn Recipe.moves(self, is_played: Bool = true) -> List<Move> {
  var moves = List.filled_by(@cards.size, at => Move.add(@cards[at], @end(at)))
  moves.extend(@then)
  if is_played { moves.push(:flip) }
  moves
}

pub fn Recipe.tape(
  self,
  number: DealNumber = 1,
  is_played: Bool = true,
  label: Label = Label {},
  retakes: Int = 0,
) -> Mixtape {
  Mixtape(number, @moves(is_played: is_played), label, retakes)
}

pub fn take_of(name: Str, recipe: Recipe, retakes: Int = 0, number: DealNumber = 1) -> Take {
  Take.of(number, name, retakes, recipe.moves()) else panic("that isn't a whole game")
}

// Its sides are `side_a` and `side_b`, below.
pub const losing = Recipe { cards: [0, 1, 3, 6, 5, 7, 2, 10, 4, 9, 8, 12], ends: "RRLLRLLRRRRL" }

// Side A has a Build of four and two pairs, for 22. Side B has a Groove of five, a Mood run of five
// and a pair, for 42, which is doubled.
pub const winning = Recipe { cards: [0, 4, 3, 6, 7, 2, 9, 10, 11, 12, 1, 5], ends: "RRLLLRRLRLLL" }

// These three score 30 + 76, 17 + 70, which is level with the DJ, and 28 + 20.
pub const other_winner = Recipe {
  cards: [3, 0, 4, 6, 5, 1, 9, 2, 11, 7, 12, 10],
  ends: "RRRLLLRRRRRR",
}

pub const level = Recipe { cards: [2, 0, 4, 1, 3, 6, 9, 5, 11, 7, 10, 14], ends: "RLLRRRLRLLLL" }
pub const rewound = Recipe { ..losing, then: [:rewind, :add(12, :right)] }

// Three Blue songs score 6, a Build of four 18, a Fierce pair 2 and three Dreamy songs 6, for 32.
pub const side_a: List<Text> = [
  "Keep the Key", "Unsent Letters", "Wrong Number", "Low Tide", "November Again", "Lilac Motel",
  "Smoke Signal", "Teeth First", "Riot Diet", "Sleep Walker", "Soft Static", "Half Asleep",
]

// Two Sunny pairs score 2 each and three Fierce songs score 6, which is doubled to 20.
pub const side_b: List<Text> = [
  "Last Bus Home", "Peach Season", "Easy Does It", "Engine Fire", "Hey, Marisol!", "Windows Down",
  "Night Swim", "Bad Penny", "Wolf at Noon", "Red Light Run", "Neon Tears", "Spit & Sparks",
]
