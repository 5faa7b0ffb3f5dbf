// What the sides of a tape score, and what can be told of that before they're played.
import ./game { End, Game, SeenCard }
import ./runs { Run, best_runs, is_best, side_length, total, worth }
import ./songs { Song }

// Side B is made half blind, so it pays double.
pub table Side | letter: Str | multiplier: Int | description: Str {
  a            | "A"         | 1               | "The fronts, in order"
  b            | "B"         | 2               | "The backs, in reverse, for double"
}

// A side's songs in the order that they play, and the runs that they're divided into.
pub data Scored { side: Side, songs: List<Song>, runs: List<Run> }

pub fn score(side: Side, songs: [Song]) -> Scored {
  require songs.size <= side_length
  claim result.side == side and result.songs == songs and is_best(songs, songs.size, result.runs)

  Scored { side, songs, runs: best_runs(songs) }
}

pub fn Scored.points(self) -> Int {
  claim result == worth(@runs) * if @side == :b { 2 } else { 1 }

  total(@runs) * @side.multiplier
}

pub fn Scored.points_for(self, run: Run) -> Int { run.points() * @side.multiplier }

// The runs that lie within the first `count` songs, and what they score.
pub fn Scored.runs_within(self, count: Int) -> List<Run> { @runs.filter(run => run.end <= count) }

pub fn Scored.points_within(self, count: Int) -> Int {
  total(@runs_within(count)) * @side.multiplier
}

pub data Outcome { a: Scored, b: Scored }

// There's no outcome until the tape has been flipped.
pub fn outcome(game: Game) -> Outcome? {
  claim (result is none) == not game.is_flipped
  claim if result is some(sides) {
    sides.a.side == :a
      and sides.a.songs == game.side_a()
      and is_best(sides.a.songs, side_length, sides.a.runs)
  }

  claim if result is some(sides) {
    sides.b.side == :b
      and sides.b.songs == game.side_b()
      and is_best(sides.b.songs, side_length, sides.b.runs)
  }

  Outcome { a: score(:a, game.side_a()), b: score(:b, try game.side_b()) }
}

pub fn Outcome.side(self, side: Side) -> Scored {
  if side == :a { @a } else { @b }
}

// The song on the other face of the card that's at this position on `side`.
pub fn Outcome.behind(self, side: Side, at: Int) -> Song {
  @side(if side == :a { :b } else { :a }).songs[side_length - 1 - at]
}

pub fn Outcome.points(self) -> Int {
  claim if @a.side == :a and @b.side == :b { result == worth(@a.runs) + 2 * worth(@b.runs) }

  @a.points() + @b.points()
}

pub fn front_points(tape: [SeenCard]) -> Int { total(best_runs(tape.map(card => card.front))) }

pub fn with_card(tape: [SeenCard], card: SeenCard, end: End) -> List<SeenCard> {
  if end == :left { [card] + tape } else { tape + [card] }
}

// How many more points side A would have with this card.
pub fn gain(tape: [SeenCard], card: SeenCard, end: End) -> Int {
  front_points(with_card(tape, card, end)) - front_points(tape)
}

// The stretches of backs that share a mood, from left to right. Each is a Mood run on side B unless
// a hidden tempo jolts it.
pub fn hopes(tape: [SeenCard]) -> List<Run> {
  var found = List<Run>(), start = 0
  for end in 1..=tape.size {
    if end < tape.size and tape[end].back_mood == tape[start].back_mood { continue }
    if end - start >= 2 { found.push(Run { kind: :mood, start, end }) }
    start = end
  }

  found
}

// What side B would score for its hopes, if they all came true.
pub fn hoped_points(tape: [SeenCard]) -> Int { total(hopes(tape)) * Side.b.multiplier }

pub fn hope_gain(tape: [SeenCard], card: SeenCard, end: End) -> Int {
  hoped_points(with_card(tape, card, end)) - hoped_points(tape)
}
