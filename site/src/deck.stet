// The songs that there are, and how they're dealt onto cards.
import random
import ./songs { Mood, Song, Tempo }

pub const deck_size = 16

pub data Card { front: Song, back: Song }

pub type Deck = List<Card> where it.size == deck_size

// Every deal has a number, and a number always gives the same cards.
pub type DealNumber = Int where 1 <= it <= 99_999_999

// Saved tapes and shared links hold only a deal's number. So any change to this list, even to its
// order, would change their cards.
const catalog: List<Song> = [
  recorded(:blue, 1, ["Last Bus Home", "Cold Coffee", "Your Old Coat", "Low Tide"]),
  recorded(:blue, 2, ["Rain on Tin", "Wrong Number", "Empty Pool", "November Again"]),
  recorded(:blue, 3, ["Keep the Key", "Platform Nine", "Unsent Letters", "Neon Tears"]),
  recorded(:dreamy, 2, ["Slow Orbit", "Moth & Lamp", "Half Asleep", "Velvet Fog"]),
  recorded(:dreamy, 3, ["Night Swim", "Paper Planets", "Soft Static", "Lilac Motel"]),
  recorded(:dreamy, 4, ["Comet Taxi", "Glass Arcade", "Sleep Walker", "Aurora FM"]),
  recorded(:sunny, 3, ["Porch Swing", "Peach Season", "Sunday Shoes", "Easy Does It"]),
  recorded(:sunny, 4, ["Windows Down", "Lemon Soda", "Roller Rink", "Hey, Marisol!"]),
  recorded(:sunny, 5, ["Beach Radio", "No Hands", "School's Done", "Pogo Heart"]),
  recorded(:fierce, 4, ["Bad Penny", "Iron Tango", "Smoke Signal", "Wolf at Noon"]),
  recorded(:fierce, 5, ["Blown Fuse", "Kick the Door", "Red Light Run", "Spit & Sparks"]),
  recorded(:fierce, 6, ["Riot Diet", "Teeth First", "Engine Fire", "Too Loud!"]),
].flat_map(songs => songs)

fn recorded(mood: Mood, tempo: Tempo, titles: [Str]) -> List<Song> {
  titles.map(title => Song { title, mood, tempo })
}

// Both faces of every card are settled here, before the first move.
pub fn deal(number: DealNumber) -> Deck {
  var songs = copy catalog
  var rng = random.new(number)
  rng.shuffle(edit songs)
  List.filled_by(deck_size, i => Card { front: songs[2 * i], back: songs[2 * i + 1] })
}
