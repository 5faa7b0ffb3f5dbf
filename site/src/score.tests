import ./songs { Mood, Tempo }

fn card(mood: Mood, tempo: Tempo, back_mood: Mood = :blue) -> SeenCard {
  SeenCard { id: 0, front: Song { title: "", mood, tempo }, back_mood }
}

test "side B pays double" {
  songs = [card(:blue, 2).front, card(:sunny, 3).front, card(:fierce, 4).front]
  expect score(:a, songs).points() == 9
  expect score(:b, songs).points() == 18
}

test "a card's gain depends on the end" {
  tape = [card(:blue, 2), card(:sunny, 3)]
  expect gain(tape, card(:fierce, 4), :right) == 6
  expect gain(tape, card(:fierce, 4), :left) == 0
  expect gain([], card(:fierce, 4), :left) == 0
}

test "hopes are stretches of two or more backs of one mood" {
  backs: List<Mood> = [:blue, :blue, :sunny, :blue, :fierce, :fierce, :fierce]
  found = hopes(backs.map(mood => card(:blue, 1, back_mood: mood)))
  expect found.map(run => (run.start, run.end)) == [(0, 2), (4, 7)]
  expect hopes([]) == []
}
