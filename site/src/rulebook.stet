// The rules of a game as README.md gives them, for game.stet to be proved against. This is never
// built. It shares no code or constants with the game, and it never looks at a song.
import ./game { CardId, End, Move }

pub data Turn { card: CardId, end: End }

// `turns` are the ones that haven't been rewound, oldest first.
pub spec data Progress { turns: [Turn], drawn: Int, rewinds: Int, is_flipped: Bool }

// The cards that these turns leave on the tape, from left to right.
pub spec fn laid_out(turns: [Turn]) -> [CardId] {
  claim result.size == turns.size

  last = turns.last() else return []
  before = laid_out(turns[..turns.size - 1])
  if last.end == :left { [last.card] + before } else { before + [last.card] }
}

pub spec fn Progress.allows(self, move: Move) -> Bool {
  not @is_flipped and match move {
    :add(card, _) => @turns.size < 12 and card < @drawn and not laid_out(@turns).has(card)
    :rewind => @turns.size > 0 and @rewinds < 3
    :flip => @turns.size == 12
  }
}

// A move that isn't allowed changes nothing.
pub spec fn Progress.after(self, move: Move) -> Progress {
  if not @allows(move) { return self }
  match move {
    :add(card, end) => Progress {
      ..self,
      turns: @turns + [Turn { card, end }],
      drawn: max(@drawn, @turns.size + 1 + 4),
    }
    :rewind => Progress { ..self, turns: @turns[..@turns.size - 1], rewinds: @rewinds + 1 }
    :flip => Progress { ..self, is_flipped: true }
  }
}

// Where a game stands after these moves.
pub spec fn progress(moves: [Move]) -> Progress {
  claim 0 <= result.rewinds <= 3

  last = moves.last() else return Progress { turns: [], drawn: 4, rewinds: 0, is_flipped: false }
  progress(moves[..moves.size - 1]).after(last)
}

// Whether the rules allow each of these moves in its turn.
pub spec fn is_legal(moves: [Move]) -> Bool {
  last = moves.last() else return true
  before = moves[..moves.size - 1]
  is_legal(before) and progress(before).allows(last)
}

// However the game goes on, no pencil comes back, no more cards come off than there are pencils
// left, and a tape whose backs have been seen stays as it is.
pub proof fn no_second_chances(so_far: [Move], later: [Move]) {
  spec then = progress(so_far)
  spec now = progress(so_far + later)
  spec settled = max(0, then.turns.size - (now.rewinds - then.rewinds))
  claim 0 <= then.rewinds <= now.rewinds <= 3
  claim settled <= now.turns.size and now.turns[..settled] == then.turns[..settled]
  claim if then.is_flipped { now == then }

  if later.size > 0 { no_second_chances(so_far, later[..later.size - 1]) }
}
