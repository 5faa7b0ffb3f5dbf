// One game: what the player may do, and what they may see.
import ./deck { Card, Deck, deck_size }
import ./rulebook { Progress, laid_out, progress }
import ./runs { side_length }
import ./songs { Mood, Song }

pub const hand_size = 4
pub const pencil_count = 3

// A card's position in the deck.
pub type CardId = Int where 0 <= it < deck_size

pub type End = left | right

pub type Move = add(CardId, End) | rewind | flip

// All that can be seen of a card until the tape is flipped.
pub data SeenCard { id: CardId, front: Song, back_mood: Mood }

// The deck is private, so other files learn of a back only from `seen` and `side_b`.
pub type Game {
  deck: Deck,
  // The cards on the tape from left to right, and the end that each turn added to.
  pub readonly line: List<CardId> = [],
  pub readonly ends: List<End> = [],
  // How many cards have left the deck. Those that aren't in the line are in the hand.
  drawn: Int = hand_size,
  pub readonly pencils: Int = pencil_count,
  pub readonly is_flipped: Bool = false,
}
  claim @line.size == @ends.size and @line.size <= side_length
  claim @line.size + hand_size <= @drawn <= deck_size
  claim @drawn <= @line.size + hand_size + pencil_count - @pencils
  claim every id in @line { id < @drawn }
  claim every later in 0..@line.size {
    every earlier in 0..later { @line[earlier] != @line[later] }
  }
  claim 0 <= @pencils <= pencil_count
  claim if @is_flipped { @line.size == side_length }

// Whether the game stands just where the rulebook says.
pub spec fn Game.is_at(self, book: Progress) -> Bool {
  @line == laid_out(book.turns)
    and @ends == book.turns.map(turn => turn.end)
    and @drawn == book.drawn
    and @pencils == 3 - book.rewinds
    and @is_flipped == book.is_flipped
}

pub spec fn Game.dealt(self) -> [Card] { @deck }

pub fn Game.new(take deck: Deck) -> Game {
  claim result.deck == deck and result.line.is_empty()
  claim result.pencils == 3 and not result.is_flipped

  Game { deck }
}

fn Game.seen(self, id: CardId) -> SeenCard {
  SeenCard { id, front: @deck[id].front, back_mood: @deck[id].back.mood }
}

pub fn Game.holds(self, id: CardId) -> Bool { id < @drawn and not @line.has(id) }

// Whether this shows the front that was dealt, and the true mood of its back.
spec fn Game.is_faithful(self, card: SeenCard) -> Bool {
  card.front == @deck[card.id].front and card.back_mood == @deck[card.id].back.mood
}

pub spec fn is_in_dealt_order(cards: [SeenCard]) -> Bool {
  every later in 0..cards.size {
    every earlier in 0..later { cards[earlier].id < cards[later].id }
  }
}

pub fn Game.hand(self) -> List<SeenCard> {
  claim every card in result { @is_faithful(card) }

  // It has just the cards that have been drawn and aren't on the tape, in the order that they came.
  claim every id: CardId {
    (any card in result { card.id == id }) == (id < @drawn and not @line.has(id))
  }

  claim is_in_dealt_order(result)

  // No card is lost, and there's always a choice.
  claim result.size + @line.size + @undrawn() == 16
  claim 4 <= result.size <= 7

  var cards = List<SeenCard>()
  for id in 0..deck_size {
    invariant cards.size + count_below(@line, id) == min(id, @drawn)

    if @holds(id) { cards.push(@seen(id)) }
  }

  cards
}

spec fn count_below(line: [CardId], limit: Int) -> Int { line.count(id => id < limit) }

pub fn Game.tape(self) -> List<SeenCard> {
  claim result.size == @line.size
  claim every at, card in result { card.id == @line[at] and @is_faithful(card) }

  @line.map(id => @seen(id))
}

pub fn Game.undrawn(self) -> Int { deck_size - @drawn }

pub fn Game.is_full(self) -> Bool { @line.size == side_length }

// Moves a card from the hand to one end of the tape, and draws back up to a full hand.
pub fn Game.add(edit self, id: CardId, end: End) -> Bool {
  claim result == (old @holds(id) and not old @is_full())
  claim if not result { identical(self, old self) }
  claim if result {
    @line == if end == :left { [id] + old @line } else { old @line + [id] }
  }

  claim if result { @ends == old @ends + [end] and @newest() == id }
  claim if result { @drawn == max(old @drawn, @line.size + 4) }
  claim @deck == old @deck and @pencils == old @pencils and @is_flipped == old @is_flipped

  if not @holds(id) or @is_full() { return false }
  match end {
    :left => @line.insert(0, id)
    :right => @line.push(id)
  }

  @ends.push(end)
  @drawn = max(@drawn, @line.size + hand_size)
  true
}

// The last card that was added and hasn't been pulled back.
pub fn Game.newest(self) -> CardId? {
  claim (result is none) == @line.is_empty()
  claim if result is some(id) {
    id == @line[if @ends.last() == :left { 0 } else { @line.size - 1 }]
  }

  match try @ends.last() {
    :left => @line.first()
    :right => @line.last()
  }
}

pub fn Game.can_rewind(self) -> Bool {
  claim every book: Progress {
    if @is_at(book) { result == book.allows(:rewind) }
  }

  @pencils > 0 and not @line.is_empty() and not @is_flipped
}

// The card that a pencil would pull back, if a rewind is allowed.
pub fn Game.rewindable(self) -> CardId? {
  claim every book: Progress {
    if @is_at(book) {
      result == if book.allows(:rewind) { book.turns.last()?.card } else { none }
    }
  }

  if @can_rewind() { @newest() } else { none }
}

// Spends a pencil to pull the newest card back into the hand. What was drawn meanwhile stays there.
pub fn Game.rewind(edit self) -> Bool {
  claim result == (old @pencils > 0 and old @line.size > 0 and not old @is_flipped)
  claim if not result { identical(self, old self) }
  claim if result {
    @pencils == old @pencils - 1 and @line.size == old @line.size - 1
  }

  claim if result {
    every id: CardId { @holds(id) == (old @holds(id) or old @newest() == id) }
  }

  claim if result {
    @ends == (old @ends)[..@ends.size]
      and @line
        == if (old @ends).last() == :left { (old @line)[1..] } else { (old @line)[..@line.size] }
  }

  claim @deck == old @deck and @drawn == old @drawn and @is_flipped == old @is_flipped

  if not @can_rewind() { return false }
  match @ends.remove(@ends.size - 1) {
    :left => _ = @line.remove(0)
    :right => _ = @line.pop()
  }

  @pencils -= 1
  true
}

// Turns a full tape over. That shows the backs, so no move can follow it.
pub fn Game.flip(edit self) -> Bool {
  claim result == (old @is_full() and not old @is_flipped)
  claim identical(self, Game { ..old self, is_flipped: old @is_full() })

  if not @is_full() or @is_flipped { return false }
  @is_flipped = true
  true
}

// Returns false, and changes nothing, if the rules don't allow the move.
pub fn Game.play(edit self, move: Move) -> Bool {
  claim if old @is_flipped { not result }
  claim if not result { identical(self, old self) }
  claim @deck == old @deck

  // It takes just the moves that the rulebook allows, and each does just what the rulebook says.
  claim every book: Progress {
    if (old self).is_at(book) { result == book.allows(move) and @is_at(book.after(move)) }
  }

  match move {
    :add(id, end) => @add(id, end)
    :rewind => @rewind()
    :flip => @flip()
  }
}

pub fn replay(deck: Deck, moves: [Move]) -> Game {
  // Whatever is played, every song stays on the face that it was dealt to.
  claim result.dealt() == deck
  claim result.is_at(progress(moves))

  // The card that a pencil would pull back is the last one added that hasn't been pulled back.
  claim result.newest() == progress(moves).turns.last()?.card

  var game = Game(deck)
  for move in moves { _ = game.play(move) }
  game
}

pub fn Game.side_a(self) -> List<Song> {
  claim result.size == @line.size
  claim every at, song in result { song == @deck[@line[at]].front }

  @line.map(id => @deck[id].front)
}

pub fn Game.side_b(self) -> List<Song>? {
  claim (result is none) == not @is_flipped
  claim if result is some(songs) {
    songs.size == @line.size
      and every at, song in songs { song == @deck[@line[@line.size - 1 - at]].back }
  }

  if not @is_flipped { return none }
  @line.reversed().map(id => @deck[id].back)
}

// A rewind puts the tape back as it was before the last card, so the next one takes the card
// before.
pub fn rewind_undoes_add(before: Game, id: CardId, end: End) -> Bool {
  claim result

  var game = copy before
  if not game.add(id, end) or not game.rewind() { return true }
  game.line == before.line
    and game.ends == before.ends
    and game.newest() == before.newest()
    and game.holds(id)
}
