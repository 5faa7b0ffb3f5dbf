// The DJ plays each deal too, and their score is the one to beat.
import ./deck { DealNumber, Deck, deal }
import ./game { End, Game, Move, SeenCard }
import ./score { Outcome, front_points, hoped_points, with_card }

// About seven in ten of side B's hopes come true.
const hope_tenths = 7

// This is in tenths of a point.
fn promise(tape: [SeenCard]) -> Int { 10 * front_points(tape) + hope_tenths * hoped_points(tape) }

// The DJ is given only what a player sees. They don't plan ahead, and they never rewind.
fn choose(tape: [SeenCard], hand: [SeenCard]) -> Move {
  choices = hand.flat_map(card => End.all.map(end => (card, end)))
  (card, end) = choices.max_by(((card, end)) => promise(with_card(tape, card, end)))
    else panic("the hand is empty")
  :add(card.id, end)
}

pub fn next_move(game: Game) -> Move {
  if game.is_full() { :flip } else { choose(game.tape(), game.hand()) }
}

pub fn play(deck: Deck) -> Outcome {
  var game = Game(deck)
  while not game.is_flipped {
    if not game.play(next_move(game)) { panic("the DJ broke a rule") }
  }

  score.outcome(game) else panic("a flipped tape has an outcome")
}

pub fn score_to_beat(number: DealNumber) -> Int { play(deal(number)).points() }

pub const platinum_lead = 20
pub const silver_gap = 15

pub table Award | label: Str | color: Literal {
  demo          | "Demo"     | "#e8dfcb"
  silver        | "Silver"   | "#c5c9d1"
  gold          | "Gold"     | "#f2c14e"
  platinum      | "Platinum" | "#bfeaf0"
}

pub fn award(points: Int, dj_points: Int) -> Award {
  claim (result is :gold | :platinum) == (points > dj_points)
  claim (result == :platinum) == (points >= dj_points + 20)
  claim (result == :demo) == (points < dj_points - 15)

  lead = points - dj_points
  if lead >= platinum_lead { return :platinum }
  if lead > 0 { return :gold }
  if lead >= -silver_gap { :silver } else { :demo }
}
