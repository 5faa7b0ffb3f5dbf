import ./songs { Mood, Tempo }

fn side(songs: [(Mood, Tempo)]) -> List<Song> {
  songs.map(((mood, tempo)) => Song { title: "", mood, tempo })
}

fn scored(songs: [(Mood, Tempo)]) -> List<Text> {
  best_runs(side(songs)).map(run => "{run.kind.name} {run.start}..{run.end} = {run.points()}")
}

test "a run takes at least two songs" {
  expect scored([]) == []
  expect scored([(:blue, 1)]) == []
}

test "each kind of run scores" {
  expect scored([(:blue, 1), (:blue, 2), (:blue, 2), (:blue, 1)]) == ["mood 0..4 = 12"]
  expect scored([(:blue, 3), (:sunny, 3), (:dreamy, 3)]) == ["groove 0..3 = 6"]
  expect scored([(:sunny, 4), (:blue, 3), (:dreamy, 2)]) == ["fade 0..3 = 6"]
  expect scored([(:dreamy, 2), (:blue, 3), (:sunny, 4)]) == ["build 0..3 = 9"]
}

test "a jump of two notches breaks even a run of one mood" {
  expect scored([(:blue, 1), (:blue, 3)]) == []
  expect scored([(:blue, 3), (:blue, 1)]) == []
}

test "a song that two runs could use goes to the one where it earns more" {
  songs: List<(Mood, Tempo)> = [(:blue, 2), (:blue, 1), (:blue, 2), (:sunny, 3), (:fierce, 4)]
  expect scored(songs) == ["build 1..5 = 18"]
}

test "the longest run is cut short if that scores more" {
  songs: List<(Mood, Tempo)> = [
    (:blue, 2), (:blue, 2), (:blue, 3), (:blue, 3), (:sunny, 4), (:fierce, 5),
  ]
  expect scored(songs) == ["mood 0..3 = 6", "build 3..6 = 9"]
}

// This tries every way to cut up a side, and shares no code with best_runs.
fn slow_score(songs: [Song]) -> Int {
  var most = 0
  for size in 1..=songs.size {
    most = max(most, slow_points(songs[..size]) + slow_score(songs[size..]))
  }

  most
}

fn slow_points(songs: [Song]) -> Int {
  changes = List.filled_by(songs.size - 1, at => songs[at + 1].tempo - songs[at].tempo)
  usual = songs.size * (songs.size - 1)
  if changes.all(change => change == 1) { return usual * 3 / 2 }
  if changes.all(change => change == 0) or changes.all(change => change == -1) { return usual }
  is_one_mood = songs.all(song => song.mood == songs[0].mood)
  if is_one_mood and changes.all(change => -1 <= change <= 1) { usual } else { 0 }
}

test "the score is the most that any cutting gives" (songs: List<(Mood, Tempo)>) {
  short = side(songs[..min(songs.size, 12)])
  expect total(best_runs(short)) == slow_score(short)
}
