// What the sides of a tape score, and what can be told of that before they're played.
import ./game { End, Game, SeenCard }
import ./runs { Run, best_runs, is_best, side_length, total, worth }
import ./songs { Song }

// Side B is made half blind, so it pays double.
pub table Side | letter: Str | multiplier: Int | description: Str {
  a            | "A"         | 1               | "The fronts, in order"
  b            | "B"         | 2               | "The backs, in reverse, for double"
}

// A side's songs in the order that they play, and the runs that they're divided into.
pub type Scored {
  pub readonly side: Side,
  pub readonly songs: List<Song>,
  pub readonly runs: List<Run>,
}
  claim @songs.size <= side_length and is_best(@songs, @songs.size, @runs)

pub fn score(side: Side, songs: [Song]) -> Scored {
  require songs.size <= side_length
  claim result.side == side and result.songs == songs

  Scored { side, songs, runs: best_runs(songs) }
}

pub fn Scored.points(self) -> Int {
  claim result == worth(@runs) * if @side == :b { 2 } else { 1 }

  // The points on its brackets come to the total.
  claim result == @runs.sum(run => @points_for(run))

  total(@runs) * @side.multiplier
}

pub fn Scored.points_for(self, run: Run) -> Int {
  claim result == run.points() * if @side == :b { 2 } else { 1 }

  run.points() * @side.multiplier
}

// The runs that lie within the first `count` songs, and what they score.
pub fn Scored.runs_within(self, count: Int) -> List<Run> {
  claim every run: Run { result.has(run) == (@runs.has(run) and run.end <= count) }
  claim if count >= @songs.size { result == @runs }

  @runs.filter(run => run.end <= count)
}

pub fn Scored.points_within(self, count: Int) -> Int {
  // The running score is what the brackets so far come to. It starts at 0 and ends at the total.
  claim result == @runs_within(count).sum(run => @points_for(run))
  claim if count <= 1 { result == 0 }
  claim if count >= @songs.size { result == @points() }

  total(@runs_within(count)) * @side.multiplier
}

pub proof fn running_score_never_falls(scored: Scored, count: Int, later: Int) {
  require count <= later
  claim scored.points_within(count) <= scored.points_within(later)

  // No run takes points away.
  prove every run in scored.runs { run.points() > 0 }
}

pub type Outcome { pub readonly a: Scored, pub readonly b: Scored }
  claim @a.side == :a and @a.songs.size == side_length
  claim @b.side == :b and @b.songs.size == side_length

// There's no outcome until the tape has been flipped.
pub fn outcome(game: Game) -> Outcome? {
  claim (result is none) == not game.is_flipped
  claim if result is some(sides) {
    sides.a.songs == game.side_a() and sides.b.songs == game.side_b()
  }

  Outcome { a: score(:a, game.side_a()), b: score(:b, try game.side_b()) }
}

pub fn Outcome.side(self, side: Side) -> Scored {
  claim result.side == side and (result == @a or result == @b)

  if side == :a { @a } else { @b }
}

// The song on the other face of the card that's at this position on `side`.
pub fn Outcome.behind(self, side: Side, at: Int) -> Song {
  @side(if side == :a { :b } else { :a }).songs[side_length - 1 - at]
}

pub proof fn behind_is_the_same_card(game: Game, at: Int) {
  require game.is_flipped and 0 <= at < side_length
  claim if outcome(game) is some(sides) {
    sides.behind(:a, at) == game.dealt()[game.line[at]].back
      and sides.behind(:b, at) == game.dealt()[game.line[side_length - 1 - at]].front
  }
}

pub fn Outcome.points(self) -> Int {
  claim result == worth(@a.runs) + 2 * worth(@b.runs)

  @a.points() + @b.points()
}

pub fn front_points(tape: [SeenCard]) -> Int {
  claim result == score(:a, tape.map(card => card.front)).points()

  total(best_runs(tape.map(card => card.front)))
}

// The points that the board shows for a full tape are the ones that side A goes on to score.
pub proof fn side_a_scores_as_shown(game: Game) {
  claim if outcome(game) is some(sides) { sides.a.points() == front_points(game.tape()) }

  // Both are scored from the same songs.
  prove game.tape().map(card => card.front) == game.side_a()
}

pub fn with_card(tape: [SeenCard], card: SeenCard, end: End) -> List<SeenCard> {
  if end == :left { [card] + tape } else { tape + [card] }
}

// How many more points side A would have with this card.
pub fn gain(tape: [SeenCard], card: SeenCard, end: End) -> Int {
  front_points(with_card(tape, card, end)) - front_points(tape)
}

// Whether these two or more backs share a mood that neither of their neighbors has.
spec fn is_hope(tape: [SeenCard], run: Run) -> Bool {
  run.kind == :mood
    and run.start + 2 <= run.end <= tape.size
    and (every at in run.start..run.end { tape[at].back_mood == tape[run.start].back_mood })
    and (run.start == 0 or tape[run.start - 1].back_mood != tape[run.start].back_mood)
    and (run.end == tape.size or tape[run.end].back_mood != tape[run.start].back_mood)
}

// The stretches of backs that share a mood, from left to right. Each is a Mood run on side B unless
// a hidden tempo jolts it.
pub fn hopes(tape: [SeenCard]) -> List<Run> {
  claim every run in result { is_hope(tape, run) }
  claim every at in 1..result.size { result[at - 1].end <= result[at].start }
  claim every at in 1..tape.size {
    if tape[at - 1].back_mood == tape[at].back_mood {
      any run in result { run.start < at < run.end }
    }
  }

  var found = List<Run>(), start = 0
  for end in 1..=tape.size {
    // The stretch from `start` is of one mood so far, and can't be extended to the left.
    invariant every at in start + 1..end { tape[at].back_mood == tape[start].back_mood }
    invariant start == 0 or tape[start - 1].back_mood != tape[start].back_mood

    if end < tape.size and tape[end].back_mood == tape[start].back_mood { continue }
    if end - start >= 2 { found.push(Run { kind: :mood, start, end }) }
    start = end
  }

  found
}

// What side B would score for its hopes, if they all came true.
pub fn hoped_points(tape: [SeenCard]) -> Int {
  claim result == 2 * worth(hopes(tape))

  total(hopes(tape)) * Side.b.multiplier
}

pub fn hope_gain(tape: [SeenCard], card: SeenCard, end: End) -> Int {
  hoped_points(with_card(tape, card, end)) - hoped_points(tape)
}

// An end's hints are just what side A's points and side B's hopes rise by when the card goes there.
pub fn hint_comes_true(before: Game, card: SeenCard, end: End) -> Bool {
  claim result

  var game = copy before
  if not before.hand().has(card) or not game.add(card.id, end) { return true }
  prove game.tape() == with_card(before.tape(), card, end)
  front_points(game.tape()) == front_points(before.tape()) + gain(before.tape(), card, end)
    and hoped_points(game.tape())
      == hoped_points(before.tape()) + hope_gain(before.tape(), card, end)
}
