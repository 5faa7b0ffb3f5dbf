// Finding a tape on the shelf, by what the player is allowed to know of it.
import unicode
import ./daily { deal_name }
import ./deck { DealNumber }
import ./inbox { Inbox }
import ./label { tidy }
import ./library { Mixtape }

// The text must lie within one phrase. Each is kept as its `name_key`, which ignores capitals.
data Entry { number: DealNumber, keys: List<Text> }

// Years of tapes are slow to replay, so that's done once and not for each letter that's typed.
pub type Index { entries: List<Entry> }

// A game gives no side B until it's flipped.
fn phrases(mixtape: Mixtape) -> List<Text> {
  game = mixtape.game()
  songs = game.side_a() + (game.side_b() else [])
  [mixtape.title(), tidy(mixtape.label.recipient)] + songs.map(song => song.title)
}

fn entry(number: DealNumber, phrases: [Text]) -> Entry {
  Entry { number, keys: phrases.map(phrase => unicode.name_key(phrase)) }
}

pub fn Index.new(shelf: [Mixtape], inbox: Inbox) -> Index {
  own = shelf.map(tape => entry(tape.number, [deal_name(tape.number)] + phrases(tape)))
  theirs = inbox.known(shelf).map(tape => {
    entry(tape.number, [tape.name] + (tape.unsealed.map(phrases) else []))
  })

  Index { entries: own + theirs }
}

pub fn is_blank(typed: Str) -> Bool { unicode.trim(typed).is_empty() }

pub fn Index.matching(self, shelf: [Mixtape], typed: Str) -> List<Mixtape> {
  wanted = unicode.name_key(typed)
  hits = @entries.filter(entry => entry.keys.any(key => key.contains(wanted)))
  found = Set.of(hits.map(entry => entry.number))
  shelf.filter(tape => found.has(tape.number))
}

pub fn summary(listed: Int, all: Int) -> Text {
  if listed == 0 { "No tape matches." } else { "{listed.with_commas()} of {all.with_noun("deal")}" }
}

expect summary(1, 1) == "1 of 1 deal" and summary(1200, 3650) == "1,200 of 3,650 deals"
