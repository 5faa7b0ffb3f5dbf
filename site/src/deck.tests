import codec
import sha256

test "no song is dealt twice" (number: DealNumber) {
  titles = deal(number).flat_map(card => [card.front.title, card.back.title])
  expect Set.of(titles).size == 32
}

test "each mood has four songs at each of its three tempos, and no others" {
  expect catalog.size == 48
  for mood in Mood.all {
    for tempo in mood.slowest..=mood.fastest {
      expect catalog.count(song => song.mood == mood and song.tempo == tempo) == 4
    }
  }
}

test "a deal's cards never change, since saved tapes and links rely on them" {
  cards = deal(1).map(card => "{card.front.title} / {card.back.title}")
  expect cards[..2] == ["Lilac Motel / Night Swim", "Smoke Signal / Windows Down"]
  expect cards[15] == "Blown Fuse / Kick the Door"
}

// A random deal's number has up to six digits, a day's has eight, and a link may have any.
pub fn pinned_deals() -> List<DealNumber> {
  List.filled_by(100, i => 1 + i)
    + List.filled_by(100, i => 999_999 - 9973 * i)
    + List.filled_by(12 * 28, i => 20270101 + i / 28 * 100 + i % 28)
    + [99_999_999]
}

pub fn fingerprint(lines: [Text]) -> Text { codec.hex(sha256.sha256(lines.join("\n"))[..8]) }

fn spelled(song: Song) -> Text { "{song.title}, {song.mood.name}, {songs.bpm(song.tempo)}" }

// If this fails, people's saved tapes and links would get other cards. So undo the change, and
// don't update the fingerprint.
test "every face of hundreds of deals is as it was first released" {
  faces = pinned_deals().flat_map(number => deal(number)).flat_map(card => [card.front, card.back])
  expect catalog.all(song => faces.has(song))
  expect fingerprint(faces.map(spelled)) == "a34885aab3bdef52"
}
