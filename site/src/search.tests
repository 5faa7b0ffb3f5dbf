import ./deck { deal }
import ./game { CardId, Move }
import ./helpers/recipes { Recipe, level, losing, rewound, take_of, winning }
import ./label { Label }

fn found(shelf: [Mixtape], inbox: Inbox, typed: Str) -> List<DealNumber> {
  Index(shelf, inbox).matching(shelf, typed).map(tape => tape.number)
}

fn finds_title(title: Str, typed: Str) -> Bool {
  found([Mixtape(1, [], Label { title }, 0)], Inbox(), typed) == [1]
}

test finds_title {
  "Zoë", "ZOË"                     => true
  "Zoe\u{308}", "zoë"              => true
  "Zoë", "zoe"                     => false
  "Straße", "STRASSE"              => true
  "ΟΔΟΣ", "οδος"                   => true
  "ΟΔΟΣΤΡΩΜΑ", "ΟΔΟΣ"              => true
  "夏の終わり", "\u{3000}夏\u{a0}" => true
  "a\u{1}b", "a b"                 => true
  "Late Bus", "late  bus"          => true
  "Late Bus", "l.te"               => false
  "Late Bus", "blank tape"         => false
  " ", "blank tape"                => true
  `(a|b)\*`, `|B)\`                => true
}

test "the text has to lie within one phrase" {
  shelf = [Mixtape(1, winning.moves(), Label { title: "Late Bus", recipient: "Di" }, 1)]
  gap = each("", " ", "\n")
  for typed in ["no. 1{gap}late", "bus{gap}di", "di{gap}teeth", "first{gap}smoke"] {
    expect found(shelf, Inbox(), typed) == []
  }

  for typed in ["no. 1", "e bu", "di", "teeth first"] { expect found(shelf, Inbox(), typed) == [1] }
}

table Space   | text: Str {
  plain       | " "
  no_break    | "\u{a0}"
  narrow      | "\u{202f}"
  figure      | "\u{2007}"
  ideographic | "\u{3000}"
}

type Gap = List<Space> where it.size <= 3

fn spaced(words: [Str], gaps: (Gap, Gap)) -> Text {
  [first, second] =
    [gaps.0, gaps.1].map(gap => gap.map(space => space.text).join("")) else panic("there are two")
  "{words[0]}{first}{words[1]}{second}{words[2]}"
}

test "words are found just when they're apart in the same places" (
  kept: (Gap, Gap),
  typed: (Gap, Gap),
) {
  is_alike = kept.0.is_empty() == typed.0.is_empty() and kept.1.is_empty() == typed.1.is_empty()
  (written, wanted) = (spaced(["Zoë's", "Late", "Van"], kept), spaced(["s", "late", "v"], typed))
  for label in [Label { title: written }, Label { recipient: written }] {
    var inbox = Inbox()
    inbox.receive(take_of("Ana", winning), label, none)
    expect (found([Mixtape(1, [], label, 0)], Inbox(), wanted) == [1]) == is_alike
    expect (found([Mixtape(1, level.moves(), Label {}, 0)], inbox, wanted) == [1]) == is_alike
  }

  var named = Inbox()
  named.receive(take_of(written, winning), Label {}, none)
  shelf = [Mixtape(1, winning.moves()[..3], Label {}, 0)]
  expect (found(shelf, named, wanted) == [1]) == is_alike

  // A deal's name and a song's title have single spaces.
  is_apart = not typed.0.is_empty() and not typed.1.is_empty()
  expect (found(shelf, Inbox(), spaced(["deal", "no.", "1"], typed)) == [1]) == is_apart
  expect (found(shelf, Inbox(), spaced(["sleep", "walker", ""], typed)) == [1])
    == not typed.0.is_empty()
}

// `flipped_early` has a saved flip that breaks the rules, and so hasn't been played.
type Stage = blank | rewound | full | flipped_early | played

data Row { stage: Stage, is_labeled: Bool, has_ana: Bool, has_cy: Bool }

fn moves_at(stage: Stage) -> List<Move> {
  match stage {
    :blank => []
    :rewound => Recipe { cards: [2, 0, 1], ends: "RLL", then: [:rewind] }.moves(is_played: false)
    :full => losing.moves(is_played: false)
    :flipped_early => [Move.flip] + losing.moves(is_played: false)
    :played => losing.moves()
  }
}

// The model reads the deck directly, and replays nothing.
fn songs_of(number: DealNumber, cards: [CardId], with_backs: Bool) -> List<Text> {
  deck = deal(number)
  fronts = cards.map(id => deck[id].front.title)
  if with_backs { fronts + cards.map(id => deck[id].back.title) } else { fronts }
}

// `first` is the card at the tape's left end.
fn mix(number: DealNumber, first: CardId) -> Text { "{deal(number)[first].front.title} Mix" }

fn model_phrases(number: DealNumber, row: Row) -> List<Text> {
  is_played = row.stage == :played
  (cards, untitled): (List<CardId>, Text) = match row.stage {
    :blank => ([], "Blank tape")
    :rewound => ([0, 2], mix(number, 0))
    else => (losing.cards, mix(number, 12))
  }

  var all = songs_of(number, cards, is_played) + ["Deal no. {number}"]
  if row.is_labeled { all.extend(["Mine", "Mum"]) } else { all.push(untitled) }
  if row.has_ana { all.push("Ana") }
  if row.has_cy { all.push("Cyrus") }
  if row.has_ana and is_played {
    all.extend(songs_of(number, winning.cards, true) + ["Hers", "Benji"])
  }

  if row.has_cy and is_played {
    all.extend(songs_of(number, level.cards, true) + [mix(number, 14)])
  }

  all
}

type Rows = List<Row> where it.size <= 4

test "a search finds the deals that a slow model does, in the shelf's order" (rows: Rows) {
  numbers: List<DealNumber> = [4711, 1, 47, 2]
  var shelf = List<Mixtape>(), inbox = Inbox()
  var queries: List<Text> = ["mine", "mum", "ana", "cyrus", "hers", "benji", "blank", "47", "e m"]
  for at, row in rows {
    number = numbers[at]
    label = if row.is_labeled { Label { title: "Mine", recipient: "Mum" } } else { Label {} }
    shelf.push(Mixtape(number, moves_at(row.stage), label, 0))
    if row.has_ana {
      hers = Label { title: "Hers", recipient: "Benji" }
      inbox.receive(take_of("Ana", winning, number: number), hers, none)
    }

    if row.has_cy {
      inbox.receive(take_of("Cyrus", level, number: number), Label {}, none)
    }

    for card in deal(number) {
      queries.extend([card.front.title, card.back.title, "{card.front.title} mix"])
    }
  }

  index = Index(shelf, inbox)
  all = List.filled_by(rows.size, at => model_phrases(numbers[at], rows[at]))
  for typed in queries {
    var expected = List<Mixtape>()
    for at, tape in shelf {
      if all[at].any(phrase => phrase.lower_ascii().contains(typed.lower_ascii())) {
        expected.push(tape)
      }
    }

    expect index.matching(shelf, " {typed.upper_ascii()}  ") == expected
  }
}
