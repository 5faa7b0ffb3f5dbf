// What the sides of a tape score, and what can be told of that before they're played.
import ./game { End, SeenCard }
import ./runs { Run, best_runs, is_best, side_length, total, worth }
import ./songs { Song }

// Side B is made half blind, so it pays double.
pub table Side | letter: Str | multiplier: Int {
  a            | "A"         | 1
  b            | "B"         | 2
}

// A side's songs in the order that they play, and the runs that they're divided into.
pub data Scored { side: Side, songs: List<Song>, runs: List<Run> }

pub fn score(side: Side, songs: [Song]) -> Scored {
  require songs.size <= side_length
  claim result.side == side and result.songs == songs and is_best(songs, songs.size, result.runs)

  Scored { side, songs, runs: best_runs(songs) }
}

pub fn Scored.points(self) -> Int {
  claim result == worth(@runs) * if @side == :b { 2 } else { 1 }

  total(@runs) * @side.multiplier
}

pub fn front_points(tape: [SeenCard]) -> Int { total(best_runs(tape.map(card => card.front))) }

pub fn with_card(tape: [SeenCard], card: SeenCard, end: End) -> List<SeenCard> {
  if end == :left { [card] + tape } else { tape + [card] }
}

// How many more points side A would have with this card.
pub fn gain(tape: [SeenCard], card: SeenCard, end: End) -> Int {
  front_points(with_card(tape, card, end)) - front_points(tape)
}

// The stretches of backs that share a mood, from left to right. Each is a Mood run on side B unless
// a hidden tempo jolts it.
pub fn hopes(tape: [SeenCard]) -> List<Run> {
  var found = List<Run>(), start = 0
  for end in 1..=tape.size {
    if end < tape.size and tape[end].back_mood == tape[start].back_mood { continue }
    if end - start >= 2 { found.push(Run { kind: :mood, start, end }) }
    start = end
  }

  found
}
