import ./helpers/recipes { Recipe, level, losing, other_winner, rewound, winning }
import ./score

test "the recipes that friends send are whole games, and score what was worked out by hand" {
  (recipe, a, b) =
    each((winning, 22, 84), (other_winner, 30, 76), (level, 17, 70), (rewound, 28, 20))
  made = Take.of(1, "Ana", 0, recipe.moves()) else panic("it was refused")
  sides = score.outcome(made.labeled(Label {}).game()) else panic("it wasn't flipped")
  expect (sides.a.points(), sides.b.points()) == (a, b)
}

test "moves that aren't a whole legal game make no take" {
  again: List<Move> = [:rewind, :add(5, :left)]
  expect Take.of(1, "Ana", 0, Recipe { ..winning, then: again + again + again }.moves()) is not none

  moves: List<Move> = each(
    List<Move>(),
    winning.moves(is_played: false),
    winning.moves() + [:flip],
    Recipe { ..winning, cards: winning.cards[..11] }.moves(),
    Recipe { ..winning, then: again + again + again + again }.moves(),
    [Move.add(15, :right)] + winning.moves(),
    [Move.add(15, :right)] + winning.moves()[1..],
  )
  expect Take.of(1, "Ana", 0, moves) is none
}

test "a signed tape leaves out the saved moves that its maker's page skipped" {
  mixtape = Mixtape(1, [Move.rewind] + winning.moves() + [:rewind], Label {}, 2)
  expect signed(mixtape, " Ana\n")
    == Take { number: 1, name: "Ana", retakes: 2, moves: winning.moves() }
  expect signed(mixtape, " \u{3000}")?.name == "A friend"
  expect signed(Mixtape(1, winning.moves(is_played: false), Label {}, 0), "Ana") is none
}

test "a saved take reads back, unless it's no longer a whole game" {
  made = Take.of(1, "Ana", 1, rewound.moves()) else panic("it was refused")
  saved = json.encode(made)
  expect json.try_decode<Take>(saved) == made
  expect json.try_decode<Take>(saved.replace(`"rewind",`, "")) is none
  expect json.try_decode<Take>(saved.replace(`"retakes":1`, `"retakes":-1`)) is none
}

test "takes that differ in anything have different keys" {
  var all = List<Take>()
  for recipe in [winning, losing, rewound] {
    for (number, retakes) in [(1, 0), (1, 1), (1, 11), (11, 1)] {
      for name in ["", "Ana", "ana", "F/Ana", "Ana/"] {
        all.push(Take.of(number, name, retakes, recipe.moves()) else panic("not a whole game"))
      }
    }
  }

  expect Set.of(all.map(sent => sent.key())).size == 60
}
