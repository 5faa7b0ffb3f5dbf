test "no song is dealt twice" (number: DealNumber) {
  titles = deal(number).flat_map(card => [card.front.title, card.back.title])
  expect Set.of(titles).size == 32
}

test "each mood has four songs at each of its three tempos, and no others" {
  expect catalog.size == 48
  for mood in Mood.all {
    for tempo in mood.slowest..=mood.fastest {
      expect catalog.count(song => song.mood == mood and song.tempo == tempo) == 4
    }
  }
}

test "a deal's cards never change, since saved tapes and links rely on them" {
  cards = deal(1).map(card => "{card.front.title} / {card.back.title}")
  expect cards[..2] == ["Lilac Motel / Night Swim", "Smoke Signal / Windows Down"]
  expect cards[15] == "Blown Fuse / Kick the Door"
}
