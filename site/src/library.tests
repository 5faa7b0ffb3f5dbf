test "each deal keeps its own moves, and a refused move isn't kept" {
  var library = Library {}
  expect not library.play(7, :rewind) and library.tapes.is_empty()
  expect library.play(7, :add(2, :left)) and library.play(8, :add(1, :left))
  expect not library.play(7, :add(2, :right)) and library.play(7, :add(0, :left))
  expect library.tapes.map(tape => tape.game().line) == [[0, 2], [1]]
}

test "no list of moves gets more than three rewinds" (moves: List<Move>) {
  var library = Library {}
  for move in moves { _ = library.play(1, move) }
  expect library.tape(1).moves.count(move => move == :rewind) <= 3
}

test "an unfinished tape can't be recorded over" {
  var library = Library {}
  expect library.play(7, :add(2, :left))
  expect not library.record_over(library.tape(7))
  expect library.tape(7) == Mixtape { number: 7, moves: [:add(2, :left)] }
}

const sound_tape = `{"number":1,"moves":[{"add":[2,"left"]}]}`

test "a tape that can't be read, or repeats a deal, is set aside, and the others are read" {
  damaged = each(
    `{"number":2,"moves":[{"add":[99,"left"]}]}`,
    `{"number":2,"moves":["shuffle"]}`,
    `{"number":2,"label":{"cover":"plaid"}}`,
    `{"number":0}`,
    `{"number":1}`,
    `{"moves":[]}`,
    `null`,
  )
  library = read(`{"tapes":[` + sound_tape + "," + damaged + `,{"number":3}]}`)
    else panic("nothing was read")
  expect library.tapes == [Mixtape { number: 1, moves: [:add(2, :left)] }, Mixtape { number: 3 }]
  expect library.set_aside == [damaged]
}

test "whatever is saved reads back the same" (library: Library) {
  expect read(json.encode(library)) == library
}

test "text that isn't a library at all is refused" {
  expect read(each("", "[]", `{"tapes":7}`, `{"tapes":[` + sound_tape)) is none
}

test "a library that the first release saved is read as it was meant" {
  moves = `[{"add":[3,"left"]},{"add":[0,"right"]},"rewind",{"add":[5,"left"]}]`
  label = `{"title":"Hi","recipient":"Robin","cover":"bubbles"}`
  library = read(
    `{"tapes":[{"number":4711,"moves":` + moves + `,"label":` + label + `,"retakes":2}]}`
  ) else panic("nothing was read")
  tape = library.tape(4711)
  expect tape.game().line == [5, 3] and tape.game().pencils == 2 and tape.retakes == 2
  expect tape.label == Label { title: "Hi", recipient: "Robin", cover: :bubbles }
}
