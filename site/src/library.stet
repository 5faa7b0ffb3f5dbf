// The tapes that a player has made. Each is kept as its deal's number and its moves, so a reload
// can't change a hidden tempo or give back a pencil.
import json { Json }
import ./deck { DealNumber, deal }
import ./game { Game, Move, replay }
import ./label { Label, LabelEdit, tidy }
import ./rulebook { is_legal, progress }

// Nobody could play this many. The limit is there so that a damaged count is noticed.
pub const most_retakes = 999_999_999

pub type Mixtape {
  pub readonly key number: DealNumber,
  pub readonly moves: List<Move> = [],
  pub readonly label: Label = Label {},
  pub readonly retakes: Int = 0,
}
  claim 0 <= @retakes <= most_retakes

pub Mixtape is Json

pub fn Mixtape.new(number: DealNumber, moves: [Move], label: Label, retakes: Int) -> Mixtape {
  require 0 <= retakes <= most_retakes

  Mixtape { number, moves, label, retakes }
}

pub fn Mixtape.game(self) -> Game {
  claim result.dealt() == deal(@number) and result.is_at(progress(@moves))

  replay(deal(@number), @moves)
}

// Its moves, without any saved one that breaks the rules and so is skipped.
pub fn Mixtape.legal_moves(self) -> List<Move> {
  claim is_legal(result) and progress(result) == progress(@moves)
  claim if is_legal(@moves) { result == @moves }

  var game = Game(deal(@number)), legal = List<Move>()
  for at, move in @moves {
    invariant is_legal(legal) and progress(legal) == progress(@moves[..at])
    invariant game.is_at(progress(legal))
    invariant if is_legal(@moves[..at]) { legal == @moves[..at] }

    if game.play(move) { legal.push(move) }
  }

  legal
}

// A tape is named after its opening song until the player gives it a title.
pub fn Mixtape.suggested_title(self) -> Text {
  if @game().side_a().first() is some(song) { "{song.title} Mix" } else { "Blank tape" }
}

pub fn Mixtape.title(self) -> Text {
  written = tidy(@label.title)
  if written.is_empty() { @suggested_title() } else { written }
}

// A retake is played with the hidden tempos known, so it's named wherever its score is given.
pub fn Mixtape.take_name(self) -> Text? {
  claim (result is none) == (@retakes == 0)

  if @retakes == 0 { none } else { "take {@retakes + 1}" }
}

// Puts a retake's name after `text`. A first take goes unnamed.
pub fn Mixtape.with_take(self, text: Str, separator: Str) -> Text {
  if @take_name() is some(name) { "{text}{separator}{name}" } else { text }
}

// There's one tape for each deal that has been begun, in the order that they were begun.
pub type Library { pub readonly tapes: List<Mixtape> = [] }
  claim is_one_per_deal(@tapes)

  // These cover a method that's added later too. `put` is private, and only the others call it.
  claim every method except [put] { loses_nothing(old self, self) }

  // No other method starts a new take, so the page's question can't be skipped, or changes a label.
  claim every method except [put, record_over] {
    every at, tape in old @tapes { @tapes.get(at)?.retakes == tape.retakes }
  }

  claim every method except [put, relabel] {
    every at, tape in old @tapes { @tapes.get(at)?.label == tape.label }
  }

pub fn is_one_per_deal(tapes: [Mixtape]) -> Bool {
  every later in 0..tapes.size {
    every earlier in 0..later { tapes[earlier].number != tapes[later].number }
  }
}

// No tape is removed, and none loses a move unless it was finished and is now on its next take.
spec fn loses_nothing(was: Library, now: Library) -> Bool {
  now.tapes.size >= was.tapes.size and every at, tape in was.tapes {
    now.tapes[at].number == tape.number
      and if now.tapes[at].retakes == tape.retakes {
        now.tapes[at].moves.size >= tape.moves.size
          and now.tapes[at].moves[..tape.moves.size] == tape.moves
      } else {
        now.tapes[at].retakes == tape.retakes + 1 and progress(tape.moves).is_flipped
      }
  }
}

// Every other deal's tape is as it was, and in its place. At most this deal's first tape is new.
// The page changes a copy, which saving/own_ledger.stet proves to be what it then shows.
pub spec fn leaves_others_alone(was: Library, now: Library, number: DealNumber) -> Bool {
  was.tapes.size <= now.tapes.size <= was.tapes.size + 1 and every at, tape in now.tapes {
    if at < was.tapes.size {
      tape == was.tapes[at] or (tape.number == number and was.tapes[at].number == number)
    } else {
      tape.number == number and every other in was.tapes { other.number != number }
    }
  }
}

pub fn Library.new() -> Library { Library {} }

pub fn Library.of(take tapes: List<Mixtape>) -> Library {
  proved require is_one_per_deal(tapes)

  Library { tapes }
}

// A deal that hasn't been begun gives a blank tape.
pub fn Library.tape(self, number: DealNumber) -> Mixtape {
  claim result.number == number
  claim if any tape in @tapes { tape.number == number } {
    @tapes.has(result)
  } else {
    result == Mixtape { number }
  }

  @tapes.first_where(tape => tape.number == number) else Mixtape { number }
}

fn Library.put(edit self, take tape: Mixtape) {
  match @tapes.find_where(other => other.number == tape.number) {
    some(at) => @tapes[at] = tape
    none => @tapes.push(tape)
  }
}

// Keeps the move if the rules allow it.
pub fn Library.play(edit self, number: DealNumber, move: Move) -> Bool {
  spec was = old @tape(number)
  claim result == progress(was.moves).allows(move)
  claim if not result { identical(self, old self) }
  claim if result { @tape(number).moves == was.moves + [move] }
  claim @tape(number) == Mixtape { ..was, moves: @tape(number).moves }
  claim progress(@tape(number).moves) == progress(was.moves).after(move)
  claim leaves_others_alone(old self, self, number)

  var tape = @tape(number)
  var game = tape.game()
  if not game.play(move) { return false }
  tape.moves.push(move)
  @put(tape)
  true
}

spec fn parts_changed(was: Label, now: Label) -> Int {
  (if was.title == now.title { 0 } else { 1 })
    + (if was.recipient == now.recipient { 0 } else { 1 })
    + (if was.cover == now.cover { 0 } else { 1 })
}

pub fn Library.relabel(edit self, number: DealNumber, change: LabelEdit) {
  spec was = old @tape(number)
  claim @tape(number) == Mixtape { ..was, label: was.label.edited(change) }

  // Whatever the caller last saw, one edit loses nothing in the label's other two parts.
  claim parts_changed(was.label, @tape(number).label) <= 1
  claim leaves_others_alone(old self, self, number)

  tape = @tape(number)
  @put(Mixtape { ..tape, label: tape.label.edited(change) })
}

// Starts a finished tape again with the same cards. An unfinished one is left as it is, since that
// would be a way to rewind without a pencil. So is any take but the one `shown`, which another tab
// may have replaced by now.
pub fn Library.record_over(edit self, shown: Mixtape) -> Bool {
  spec was = old @tape(shown.number)
  spec is_as_shown = was.retakes == shown.retakes and was.moves == shown.moves

  // Nothing is lost but the take that the player was looking at when they were asked.
  claim identical(self, old self) or is_as_shown
  claim result == (is_as_shown and progress(was.moves).is_flipped and was.retakes < most_retakes)
  claim if result {
    @tape(shown.number).moves.is_empty()
      and @tape(shown.number).retakes == was.retakes + 1
      and @tape(shown.number).label == was.label
  } else {
    identical(self, old self)
  }

  claim leaves_others_alone(old self, self, shown.number)

  tape = @tape(shown.number)
  if tape.retakes != shown.retakes or tape.moves != shown.moves { return false }
  if not tape.game().is_flipped or tape.retakes == most_retakes { return false }
  @put(Mixtape { ..tape, moves: [], retakes: tape.retakes + 1 })
  true
}
