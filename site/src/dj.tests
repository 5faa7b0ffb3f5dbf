import ./deck { Card, DealNumber, deal, fingerprint, pinned_deals }
import ./songs { Mood, Song, Tempo }

fn seen(id: Int, mood: Mood, tempo: Tempo, back_mood: Mood) -> SeenCard {
  SeenCard { id, front: Song { title: "", mood, tempo }, back_mood }
}

test "the DJ weighs side A's points against side B's hopes" {
  tape = [seen(0, :blue, 2, :sunny), seen(1, :dreamy, 3, :sunny)]
  (builds, matches_backs) = (seen(2, :sunny, 4, :blue), seen(3, :fierce, 6, :sunny))
  expect choose(tape, [matches_backs, builds]) == :add(2, :right)
  expect choose(tape, [seen(2, :dreamy, 3, :blue), matches_backs]) is :add(3, _)
}

test "hidden tempos make no difference to the DJ's tape" (number: DealNumber) {
  cards = deal(number)
  slowed =
    cards.map(card => Card { ..card, back: Song { ..card.back, tempo: card.back.mood.slowest } })
  expect play(slowed).a == play(cards).a
}

test "an award goes by the lead over the DJ" {
  awards = [34, 35, 50, 51, 69, 70].map(points => award(points, 50).name)
  expect awards == ["demo", "silver", "silver", "gold", "gold", "platinum"]
}

// If either of these fails, saved tapes would get other awards, and links another score to beat.
test "the DJ's scores are as they were first released" {
  numbers: List<DealNumber> = [1, 2, 3, 4711, 999_999, 20270108, 20271231, 99_999_999]
  expect numbers
      .map(number => play(deal(number)))
      .map(sides => (sides.a.points(), sides.b.points()))
    == [(23, 64), (41, 64), (23, 44), (34, 48), (17, 66), (42, 80), (45, 32), (53, 28)]
}

test "the DJ's tapes for hundreds of deals are as they were first released" {
  set_time_limit(120s)
  tapes = pinned_deals().map(number => {
    sides = play(deal(number))
    "{sides.a.songs.map(song => song.title).join("/")}: {sides.a.points()} + {sides.b.points()}"
  })

  expect fingerprint(tapes) == "a758b9994e359bee"
}
