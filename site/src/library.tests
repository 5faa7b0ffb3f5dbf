test "each deal keeps its own moves, and a refused move isn't kept" {
  var library = Library {}
  expect not library.play(7, :rewind) and library.tapes.is_empty()
  expect library.play(7, :add(2, :left)) and library.play(8, :add(1, :left))
  expect not library.play(7, :add(2, :right)) and library.play(7, :add(0, :left))
  expect library.tapes.map(tape => tape.game().line) == [[0, 2], [1]]
}

test "no list of moves gets more than three rewinds" (moves: List<Move>) {
  var library = Library {}
  for move in moves { _ = library.play(1, move) }
  expect library.tape(1).moves.count(move => move == :rewind) <= 3
}

test "an unfinished tape can't be recorded over" {
  var library = Library {}
  expect library.play(7, :add(2, :left))
  expect not library.record_over(library.tape(7))
  expect library.tape(7) == Mixtape { number: 7, moves: [:add(2, :left)] }
}
