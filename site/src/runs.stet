// How one side of a tape is scored.
import ./songs { Song, bpm }

// `rate` is what a run earns for each pair of songs that it holds.
pub table Kind | label: Str | rate: Int {
  mood         | "Mood"     | 2
  groove       | "Groove"   | 2
  fade         | "Fade"     | 2
  build        | "Build"    | 3
}

// How many songs fit on a side.
pub const side_length = 12

pub type Position = Int where 0 <= it <= side_length

// A stretch of a side, from the song at `start` up to the one before `end`.
pub data Run { kind: Kind, start: Position, end: Position }

pub fn Run.size(self) -> Int { @end - @start }

pub fn Run.points(self) -> Int {
  // A run of n songs scores n(n - 1), and a Build half as much again.
  spec n = @end - @start
  claim 2 * result == n * (n - 1) * if @kind == :build { 3 } else { 2 }

  @kind.rate * (@size() * (@size() - 1) / 2)
}

pub spec fn worth(runs: [Run]) -> Int { runs.sum(run => run.points()) }

pub fn total(runs: [Run]) -> Int {
  claim result == worth(runs)

  runs.sum(run => run.points())
}

// Whether `next` can follow `song` in a run of this kind.
fn flows(kind: Kind, song: Song, next: Song) -> Bool {
  spec faster_by = bpm(next.tempo) - bpm(song.tempo)
  claim result == match kind {
    :mood => song.mood == next.mood and -20 <= faster_by <= 20
    :groove => faster_by == 0
    :fade => faster_by == -20
    :build => faster_by == 20
  }

  change = next.tempo - song.tempo
  match kind {
    :mood => next.mood == song.mood and change.abs() <= 1
    :groove => change == 0
    :fade => change == -1
    :build => change == 1
  }
}

spec fn is_smooth(songs: [Song], run: Run) -> Bool {
  run.start + 2 <= run.end <= songs.size
    and every at in run.start + 1..run.end { flows(run.kind, songs[at - 1], songs[at]) }
}

// Whether these are smooth runs among the first `end` songs, in order and with no song in two.
spec fn is_division(songs: [Song], end: Int, runs: [Run]) -> Bool {
  (every run in runs { is_smooth(songs, run) and run.end <= end }) and every later in 0..runs.size {
    every earlier in 0..later { runs[earlier].end <= runs[later].start }
  }
}

// Whether no way of dividing the first `end` songs scores more than this one.
pub spec fn is_best(songs: [Song], end: Int, runs: [Run]) -> Bool {
  is_division(songs, end, runs) and every other: List<Run> {
    if is_division(songs, end, other) { worth(other) <= worth(runs) }
  }
}

// Divides a side into the runs that score the most. A song that fits in none is left out.
pub fn best_runs(songs: [Song]) -> List<Run> {
  require songs.size <= side_length
  claim is_best(songs, songs.size, result)

  // No song is counted twice.
  claim every at in 0..songs.size {
    every i, a in result {
      every j, b in result {
        if a.start <= at < a.end and b.start <= at < b.end { i == j }
      }
    }
  }

  // best[n] is the best division of the first n songs.
  var best: List<List<Run>> = [[]]
  for end in 1..=songs.size {
    invariant best.size == end and every n in 0..end { is_best(songs, n, best[n]) }

    best.push(best_with_next_song(songs, best))
  }

  best[songs.size]
}

// The next song is either left out, or ends a run that follows the best division of what's before.
fn best_with_next_song(songs: [Song], best: [List<Run>]) -> List<Run> {
  proved require 1 <= best.size <= songs.size <= side_length
  proved require every n in 0..best.size { is_best(songs, n, best[n]) }
  claim is_best(songs, best.size, result)

  end = best.size
  endings = runs_ending_at(songs, end)
  var winner = best[end - 1]
  for at, run in endings {
    invariant is_division(songs, end, winner) and worth(winner) >= worth(best[end - 1])
    invariant every tried in endings[..at] {
      worth(winner) >= worth(best[tried.start]) + tried.points()
    }

    if total(best[run.start]) + run.points() > total(winner) { winner = best[run.start] + [run] }
  }

  prove every other: List<Run> {
    if is_division(songs, end, other) { worth(other) <= worth(winner) }
  } by {
    if is_division(songs, end, other) { last_song_is_in_last_run_or_none(songs, end, other) }
  }

  winner
}

// Any rival division either ends with a run that was tried above, or leaves the last song out.
proof fn last_song_is_in_last_run_or_none(songs: [Song], end: Int, runs: [Run]) {
  require is_division(songs, end, runs)
  claim if runs.last() is some(last) and last.end == end {
    is_division(songs, last.start, runs[..runs.size - 1])
      and worth(runs) == worth(runs[..runs.size - 1]) + last.points()
  } else {
    is_division(songs, end - 1, runs)
  }
}

fn runs_ending_at(songs: [Song], end: Position) -> List<Run> {
  proved require 1 <= end <= songs.size
  claim every run in result { run.end == end and is_smooth(songs, run) }
  claim every run: Run {
    if run.end == end and is_smooth(songs, run) { result.has(run) }
  }

  var found = List<Run>()
  for done, kind in Kind.all {
    invariant every run: Run {
      if Int(run.kind) < done and run.end == end and is_smooth(songs, run) { found.has(run) }
    }

    first = earliest_start(songs, kind, end)
    runs = List.filled_by(end - 1 - first, i => Run { kind, start: first + i, end })
    prove every run: Run {
      if run.kind == kind and run.end == end and is_smooth(songs, run) {
        runs[run.start - first] == run
      }
    }

    found.extend(runs)
  }

  found
}

// Where the longest run of this kind that stops at `end` begins.
fn earliest_start(songs: [Song], kind: Kind, end: Position) -> Position {
  proved require 1 <= end <= songs.size
  claim result < end and every at in result + 1..end { flows(kind, songs[at - 1], songs[at]) }
  claim result == 0 or not flows(kind, songs[result - 1], songs[result])

  var start: Position = end - 1
  while start > 0 and flows(kind, songs[start - 1], songs[start]) { start -= 1 }
  start
}
