// The songs that there are, and how they're dealt onto cards.
import random
import ./songs { Mood, Song, Tempo }

pub const deck_size = 16

pub data Card { front: Song, back: Song }

pub type Deck = List<Card> where it.size == deck_size

// Every deal has a number, and a number always gives the same cards.
pub type DealNumber = Int where 1 <= it <= 99_999_999

// Saved tapes and shared links hold only a deal's number. So any change to this list, even to its
// order, would change their cards.
const catalog: List<Song> = [
  recorded(:blue, 1, ["Last Bus Home", "Cold Coffee", "Your Old Coat", "Low Tide"]),
  recorded(:blue, 2, ["Rain on Tin", "Wrong Number", "Empty Pool", "November Again"]),
  recorded(:blue, 3, ["Keep the Key", "Platform Nine", "Unsent Letters", "Neon Tears"]),
  recorded(:dreamy, 2, ["Slow Orbit", "Moth & Lamp", "Half Asleep", "Velvet Fog"]),
  recorded(:dreamy, 3, ["Night Swim", "Paper Planets", "Soft Static", "Lilac Motel"]),
  recorded(:dreamy, 4, ["Comet Taxi", "Glass Arcade", "Sleep Walker", "Aurora FM"]),
  recorded(:sunny, 3, ["Porch Swing", "Peach Season", "Sunday Shoes", "Easy Does It"]),
  recorded(:sunny, 4, ["Windows Down", "Lemon Soda", "Roller Rink", "Hey, Marisol!"]),
  recorded(:sunny, 5, ["Beach Radio", "No Hands", "School's Done", "Pogo Heart"]),
  recorded(:fierce, 4, ["Bad Penny", "Iron Tango", "Smoke Signal", "Wolf at Noon"]),
  recorded(:fierce, 5, ["Blown Fuse", "Kick the Door", "Red Light Run", "Spit & Sparks"]),
  recorded(:fierce, 6, ["Riot Diet", "Teeth First", "Engine Fire", "Too Loud!"]),
].flat_map(songs => songs)

// The build works this out, since a proof can't run so long a loop.
const is_catalog_sound = is_sound(catalog)

fn is_sound(songs: [Song]) -> Bool {
  claim result == (songs.all(song => song.is_in_range()) and songs.all_distinct(song => song.title))

  for at, song in songs {
    if not song.is_in_range() or songs[..at].any(other => other.title == song.title) {
      return false
    }
  }

  true
}

fn recorded(mood: Mood, tempo: Tempo, titles: [Str]) -> List<Song> {
  titles.map(title => Song { title, mood, tempo })
}

// Both faces of every card are settled here, before the first move.
pub fn deal(number: DealNumber) -> Deck {
  // A back's mood is an honest hint at its tempo.
  claim every card in result { card.front.is_in_range() and card.back.is_in_range() }
  claim has_no_song_twice(result)

  prove is_catalog_sound
  var songs = copy catalog
  var rng = random.new(number)
  rng.shuffle(edit songs)
  proof permutation_distinct(songs, catalog, song => song.title)
  proof permutation_all(songs, catalog, song => song.is_in_range())
  prove every song in songs { song.is_in_range() }
  paired(songs)
}

spec fn has_no_song_twice(cards: [Card]) -> Bool {
  cards.all_distinct(card => card.front.title)
    and cards.all_distinct(card => card.back.title)
    and every card in cards {
      every other in cards { card.front.title != other.back.title }
    }
}

fn paired(songs: [Song]) -> Deck {
  proved require songs.size >= 2 * deck_size and songs.all_distinct(song => song.title)
  claim has_no_song_twice(result)

  List.filled_by(deck_size, i => Card { front: songs[2 * i], back: songs[2 * i + 1] })
}
