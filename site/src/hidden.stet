// Until the flip, nothing that a game gives out depends on a back's tempo or title. Each proof here
// plays the same moves on two decks that differ only in those. None of this is built.
import ./deck { Card, Deck }
import ./dj
import ./game { End, Game, Move, SeenCard, is_in_dealt_order, replay }
import ./score { front_points, gain, hope_gain, hopes }

spec fn look_alike(deck: [Card], twin: [Card]) -> Bool {
  deck.size == twin.size and every id, card in deck {
    card.front == twin[id].front and card.back.mood == twin[id].back.mood
  }
}

// This has all that a Game gives out, so add to it when a Game gives out more.
spec fn show_the_same(game: Game, twin: Game) -> Bool {
  game.hand() == twin.hand()
    and game.tape() == twin.tape()
    and game.side_a() == twin.side_a()
    and game.line == twin.line
    and game.ends == twin.ends
    and game.newest() == twin.newest()
    and game.undrawn() == twin.undrawn()
    and game.pencils == twin.pencils
    and game.can_rewind() == twin.can_rewind()
    and game.rewindable() == twin.rewindable()
    and game.is_full() == twin.is_full()
    and game.is_flipped == twin.is_flipped
    and (every id in 0..16 { game.holds(id) == twin.holds(id) })
    and (game.is_flipped or (game.side_b() is none and twin.side_b() is none))
}

pub proof fn the_game_gives_nothing_away(deck: Deck, twin: Deck, moves: [Move]) {
  require look_alike(deck, twin)
  claim show_the_same(replay(deck, moves), replay(twin, moves))

  hands_agree(replay(deck, moves).hand(), replay(twin, moves).hand())
}

proof fn hands_agree(ours: [SeenCard], theirs: [SeenCard]) {
  require is_in_dealt_order(ours) and is_in_dealt_order(theirs)
  require every card in ours { theirs.has(card) }
  require every card in theirs { ours.has(card) }
  claim ours == theirs

  if ours.size > 0 and theirs.size > 0 { hands_agree(ours[1..], theirs[1..]) }
}

pub proof fn the_hints_give_nothing_away(deck: Deck, twin: Deck, moves: [Move], end: End) {
  require look_alike(deck, twin)

  spec ours = replay(deck, moves)
  spec theirs = replay(twin, moves)
  claim front_points(ours.tape()) == front_points(theirs.tape())
  claim hopes(ours.tape()) == hopes(theirs.tape())
  claim every at, card in ours.hand() {
    gain(ours.tape(), card, end) == gain(theirs.tape(), theirs.hand()[at], end)
      and hope_gain(ours.tape(), card, end) == hope_gain(theirs.tape(), theirs.hand()[at], end)
  }

  the_game_gives_nothing_away(deck, twin, moves)
}

pub proof fn the_dj_does_not_peek(deck: Deck, twin: Deck, moves: [Move]) {
  require look_alike(deck, twin)
  claim dj.next_move(replay(deck, moves)) == dj.next_move(replay(twin, moves))

  the_game_gives_nothing_away(deck, twin, moves)
}
