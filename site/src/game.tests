import ./deck { DealNumber, deal }

fn hand_ids(game: Game) -> List<Int> { game.hand().map(card => Int(card.id)) }

fn filled(number: DealNumber) -> Game {
  var game = Game(deal(number))
  for id in 0..12 {
    expect game.add(id, if id % 3 == 0 { :left } else { :right })
  }

  game
}

test "a card goes on either end, and another is drawn" {
  var game = Game(deal(1))
  expect hand_ids(game) == [0, 1, 2, 3] and game.undrawn() == 12
  expect game.add(2, :right) and game.add(0, :left) and game.add(5, :right)
  expect game.line == [0, 2, 5]
  expect hand_ids(game) == [1, 3, 4, 6] and game.undrawn() == 9
}

test "only a card in the hand can be added" {
  var game = Game(deal(1))
  expect not game.add(4, :left)
  expect game.add(0, :left) and not game.add(0, :right)
}

test "three pencils pull back the three newest cards, from whichever end" {
  var game = Game(deal(1))
  expect not game.rewind()
  expect game.add(0, :right) and game.add(1, :right) and game.add(2, :left) and game.add(3, :right)
  expect game.rewind() and game.line == [2, 0, 1]
  expect game.rewind() and game.line == [0, 1]
  expect game.rewind() and game.line == [0]
  expect not game.rewind()
  expect hand_ids(game) == [1, 2, 3, 4, 5, 6, 7]
}

test "nothing is drawn until the hand is short again" {
  var game = Game(deal(1))
  expect game.add(0, :right) and game.rewind() and game.add(4, :left)
  expect hand_ids(game) == [0, 1, 2, 3]
}

test "only a full tape flips, and then the game is over" {
  var empty = Game(deal(1))
  expect not empty.flip()

  var game = filled(1)
  expect not game.add(12, :left) and game.side_b() is none
  expect game.flip()
  expect not game.flip() and not game.rewind() and not game.add(12, :left)
}

test "side B has the backs that were dealt, in reverse" (number: DealNumber) {
  cards = deal(number)
  var game = filled(number)
  expect game.rewind() and game.add(14, :left) and game.flip()
  expect game.side_a() == [14, 9, 6, 3, 0, 1, 2, 4, 5, 7, 8, 10].map(id => cards[id].front)
  expect game.side_b() == [10, 8, 7, 5, 4, 2, 1, 0, 3, 6, 9, 14].map(id => cards[id].back)
}

test "there are always four to seven cards to choose from" (moves: List<Move>) {
  var game = Game(deal(1))
  for move in moves {
    _ = game.play(move)
    expect 4 <= game.hand().size <= 7
    expect game.hand().size + game.tape().size + game.undrawn() == 16
  }
}
