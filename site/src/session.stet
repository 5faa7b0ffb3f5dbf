// The game that's on the table.
import ./deck { deal }
import ./game { CardId, End, Game }

pub var current = Game(deal(1))

var picked: CardId? = none

pub live tape = @current.tape()
pub live hand = @current.hand()

// The card that goes on next. It's the first in the hand until the player picks another.
pub live chosen = @hand.first_where(card => card.id == @picked) else @hand[0]

pub fn pick(id: CardId) { @picked = id }

pub fn add(id: CardId, end: End) {
  if @current.add(id, end) { @picked = none }
}

pub fn rewind() {
  newest = @current.newest()
  if not @current.rewind() { return }
  @picked = newest
  wind_back()
}

// While this runs, the pencil is drawn in the cassette's reel.
pub action wind_back() {
  restart if running

  await sleep(1s)
}
