// Finding a tape on the shelf, by what the player is allowed to know of it.
import unicode
import ./daily { deal_name }
import ./deck { DealNumber, deal }
import ./inbox { Inbox, Known, has_played }
import ./label { tidy }
import ./library { Mixtape }
import ./rulebook { laid_out, progress }

// The text must lie within one phrase. Each is kept as its key.
data Entry { number: DealNumber, keys: List<Text> }

// Years of tapes are slow to replay, so that's done once and not for each letter that's typed.
pub type Index { entries: List<Entry> }

// Capitals make no difference, and any run of spaces counts as one, as it does on the page.
fn key_of(text: Str) -> Text { unicode.name_key(unicode.words(text).join(" ")) }

fn phrases(mixtape: Mixtape) -> List<Text> {
  // It has the label and the songs that are on the tape, but no back until that's been played.
  spec book = progress(mixtape.moves)
  spec cards = laid_out(book.turns).map(id => deal(mixtape.number)[id])
  claim every phrase: Text {
    result.has(phrase)
      == (phrase == mixtape.title()
        or phrase == tidy(mixtape.label.recipient)
        or any card in cards {
          phrase == card.front.title or (book.is_flipped and phrase == card.back.title)
        })
  }

  // Until then, it has nothing that isn't on the board or the shelf.
  claim book.is_flipped or every phrase in result {
    phrase == mixtape.title()
      or phrase == tidy(mixtape.label.recipient)
      or any song in mixtape.game().side_a() { phrase == song.title }
  }

  game = mixtape.game()
  songs = game.side_a() + (game.side_b() else [])
  [mixtape.title(), tidy(mixtape.label.recipient)] + songs.map(song => song.title)
}

fn entry(number: DealNumber, phrases: [Text]) -> Entry {
  Entry { number, keys: phrases.map(phrase => key_of(phrase)) }
}

spec fn is_in(phrase: Str, typed: Str) -> Bool { key_of(phrase).contains(key_of(typed)) }

spec fn is_on(mixtape: Mixtape, typed: Str) -> Bool {
  any phrase in phrases(mixtape) { is_in(phrase, typed) }
}

spec fn is_theirs(friend: Known, typed: Str) -> Bool {
  is_in(friend.name, typed) or (friend.unsealed is some(tape) and is_on(tape, typed))
}

spec fn Index.finds(self, number: DealNumber, typed: Str) -> Bool {
  any entry in @entries {
    entry.number == number and any key in entry.keys { key.contains(key_of(typed)) }
  }
}

// A daily deal's name depends on the device's language, so it's kept out of what's proved.
pub fn Index.new(shelf: [Mixtape], inbox: Inbox) -> Index {
  indexed(shelf, shelf.map(tape => deal_name(tape.number)), inbox.known(shelf))
}

fn indexed(shelf: [Mixtape], names: [Text], friends: [Known]) -> Index {
  require names.size == shelf.size

  // A deal is found just when the text is in its name, on its own tape, or on a friend's.
  claim every number: DealNumber {
    every typed: Text {
      result.finds(number, typed)
        == ((any at, tape in shelf {
          tape.number == number and (is_in(names[at], typed) or is_on(tape, typed))
        }) or any friend in friends { friend.number == number and is_theirs(friend, typed) })
    }
  }

  own = List.filled_by(shelf.size, at => entry(shelf[at].number, [names[at]] + phrases(shelf[at])))
  theirs = friends.map(tape => {
    entry(tape.number, [tape.name] + (tape.unsealed.map(phrases) else []))
  })

  Index { entries: own + theirs }
}

pub fn is_blank(typed: Str) -> Bool { unicode.trim(typed).is_empty() }

pub fn Index.matching(self, shelf: [Mixtape], typed: Str) -> List<Mixtape> {
  // It only hides rows. None is added, repeated, moved or altered.
  claim result == shelf.filter(tape => @finds(tape.number, typed))

  wanted = key_of(typed)
  hits = @entries.filter(entry => entry.keys.any(key => key.contains(wanted)))
  found = Set.of(hits.map(entry => entry.number))
  prove every number: DealNumber { found.has(number) == @finds(number, typed) }
  shelf.filter(tape => found.has(tape.number))
}

spec fn shows_before_the_flip(mixtape: Mixtape, typed: Str) -> Bool {
  is_in(mixtape.title(), typed)
    or is_in(tidy(mixtape.label.recipient), typed)
    or any song in mixtape.game().side_a() { is_in(song.title, typed) }
}

// Whatever is typed, a deal that's yet to be played is found only by what the player already sees.
pub proof fn gives_nothing_away(shelf: [Mixtape], inbox: Inbox, number: DealNumber, typed: Text) {
  require not has_played(shelf, number)
  claim every friend in inbox.known(shelf) {
    if friend.number == number and is_theirs(friend, typed) { is_in(friend.name, typed) }
  }

  claim every tape in shelf {
    if tape.number == number and is_on(tape, typed) { shows_before_the_flip(tape, typed) }
  }
}

pub fn summary(listed: Int, all: Int) -> Text {
  if listed == 0 { "No tape matches." } else { "{listed.with_commas()} of {all.with_noun("deal")}" }
}

expect summary(1, 1) == "1 of 1 deal" and summary(1200, 3650) == "1,200 of 3,650 deals"
