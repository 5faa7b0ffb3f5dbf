// A finished take with its maker's name, as friends send them to each other.
import json { Json }
import ./deck { DealNumber }
import ./game { Move }
import ./label { Label, clipped, tidy }
import ./library { Mixtape, most_retakes }
import ./rulebook { is_legal, progress }

part take_keys

// These four tell one friend's tape from another, so a label isn't among them.
pub type Take {
  pub readonly number: DealNumber,
  pub readonly name: Text,
  pub readonly retakes: Int,
  pub readonly moves: List<Move>,
}
  claim 0 <= @retakes <= most_retakes
  claim is_legal(@moves) and progress(@moves).is_flipped

// A take is read through `Take.of`, so one that isn't a whole legal game counts as damaged.
pub Take is Json

pub data SavedTake { number: DealNumber, name: Text, retakes: Int, moves: List<Move> }

pub Take is StandIn {
  fn stand_in(self) -> SavedTake {
    SavedTake { number: @number, name: @name, retakes: @retakes, moves: @moves }
  }

  fn from_stand_in(take saved: SavedTake) -> Take? {
    Take.of(saved.number, saved.name, saved.retakes, saved.moves)
  }
}

// Gives none unless the moves are a whole legal game.
pub fn Take.of(number: DealNumber, name: Str, retakes: Int, moves: [Move]) -> Take? {
  claim (result is not none)
    == (0 <= retakes <= most_retakes and is_legal(moves) and progress(moves).is_flipped)
  claim if result is some(made) {
    made.number == number and made.name == name and made.retakes == retakes and made.moves == moves
  }

  if retakes < 0 or retakes > most_retakes or moves.last() != :flip { return none }
  if Mixtape(number, moves, Label {}, retakes).legal_moves() != moves { return none }
  Take { number, name, retakes, moves }
}

// The player's tape as a friend gets it, once it has been played.
pub fn signed(mixtape: Mixtape, name: Str) -> Take? {
  claim (result is not none) == progress(mixtape.moves).is_flipped
  claim if result is some(made) {
    made.number == mixtape.number
      and made.retakes == mixtape.retakes
      and progress(made.moves) == progress(mixtape.moves)
  }

  Take.of(mixtape.number, signature(name), mixtape.retakes, mixtape.legal_moves())
}

pub fn signature(name: Str) -> Text {
  written = tidy(clipped(name))
  if written.is_empty() { "A friend" } else { written }
}

pub fn Take.labeled(self, label: Label) -> Mixtape {
  claim result.number == @number and result.moves == @moves
  claim result.retakes == @retakes and result.label == label

  Mixtape(@number, @moves, label, @retakes)
}

// A tape with no sender is the player's own.
pub fn whose_tape(sender: Text?) -> Text {
  if sender is some(name) { "{name}'s tape" } else { "Your tape" }
}
