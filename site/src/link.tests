import ./dj
import ./helpers/people { anas_label }
import ./helpers/recipes { Recipe, rewound, winning }
import ./library { most_retakes }

fn anas_fragment() -> Text { fragment(Mixtape(1, winning.moves(), anas_label, 0), "Ana") }

test "a link that was sent by the first release to carry tapes is read as it was meant" {
  sent = "tape=h7gFNAdsLd8wdmvzlE2-Q0Jlbk8QEQMGFQcCGhQZGAwgHCFR5aSPICYgPFJhaW4-IDEwMCVDQW5hAQHAghw4df8cdf4"
  (arrived, label) = read(1, sent) else panic("it's said to be damaged")
  expect arrived == Take.of(1, "Ana", 1, rewound.moves()) and label == anas_label
}

test "any game arrives as it was played" (number: DealNumber, tries: List<Move>, label: Label) {
  var game = Mixtape(number, tries, label, 0).game(), moves = copy tries
  while not game.is_flipped {
    moves.push(dj.next_move(game))
    expect game.play(dj.next_move(game))
  }

  (arrived, its_label) = read(number, fragment(Mixtape(number, moves, label, 3), ""))
    else panic("it's said to be damaged")
  expect arrived.labeled(its_label).game() == game
  expect arrived.name == "A friend" and arrived.retakes == 3 and its_label.cover == label.cover
  expect its_label.title == clipped(label.title) and its_label.recipient == clipped(label.recipient)
}

test "the longest link adds at most 500 characters, and a full field arrives whole" {
  (letter, count) = each(("夏", 24), ("🎵", 24), ("🎵", 5000))
  line = letter.repeat(count)
  again: List<Move> = [:rewind, :add(5, :left)]
  moves = Recipe { ..winning, then: again + again + again }.moves()
  label = Label { title: line, recipient: line, cover: :bubbles }
  sent = fragment(Mixtape(99_999_999, moves, label, most_retakes), line)
  expect "?deal=99999999#{sent}".size <= 500

  (arrived, its_label) = read(99_999_999, sent) else panic("it's said to be damaged")
  expect [arrived.name, its_label.title, its_label.recipient].all(it => it == letter.repeat(24))
}

test "a tape that's cut short anywhere is damaged" {
  sent = anas_fragment()
  expect read(1, sent) is not none
  for size in 1..sent.size {
    expect has_tape(sent[..size]) and read(1, sent[..size]) is none
  }
}

test "a tape with any one letter changed is damaged, and so is one in another deal's link" {
  sent = anas_fragment()
  for at in 0..sent.size {
    for letter in ["A", "b", "0", "-", "%", "é"] {
      changed = "{sent[..at]}{letter}{sent[at + 1..]}"
      expect changed == sent or read(1, changed) is none
    }
  }

  expect read(2, sent) is none
}

test "what a site or an app has put after an old link isn't taken for a tape" {
  expect not has_tape(each("", "_=_", "top"))
}

// This makes a link that the page never would, with a checksum that passes.
pub fn forged(moves: [Move], name: Str = "Ana", retakes: Int = 0) -> Text {
  wrap(bytes.encode(Packed {
    number: 1,
    name,
    retakes,
    moves: moves.map(pack),
    title: name,
    recipient: name,
    cover: :skyline,
  }))
}

test "a made-up link gets no more than a real one could" {
  (arrived, label) = read(1, forged(winning.moves(), name: "x".repeat(100_000)))
    else panic("it's said to be damaged")
  expect [arrived.name, label.title, label.recipient].all(line => line.size == 96)
  expect read(1, forged(winning.moves(), retakes: each(-1, most_retakes + 1))) is none
}

test "a byte that's no move damages a tape, and isn't skipped" {
  var packed = bytes.try_decode<Packed>(unwrap(anas_fragment()) else []) else panic("it's damaged")
  packed.moves.insert(3, 34)
  expect read(1, wrap(bytes.encode(packed))) is none
}

test "no link makes the reader panic" (text: Text, packed: Packed, junk: List<u8>) {
  expect [text, "tape={text}", wrap(junk)].all(sent => read(1, sent) is none)
  _ = read(packed.number, wrap(bytes.encode(packed)))

  whole = Packed { ..packed, retakes: 0, moves: winning.moves().map(pack) }
  expect read(whole.number, wrap(bytes.encode(whole)))?.0.name.is_blank() == false
}
