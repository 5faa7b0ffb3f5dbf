// The tapes that friends have sent, and what may be seen of them.
import json { Json }
import ./deck { DealNumber }
import ./drawer { Keyed }
import ./game { Game }
import ./label { Label }
import ./library { Mixtape }
import ./rulebook { progress }
import ./saving/older { OlderFriends }
import ./score { Outcome }
import ./takes { Take }

// The tapes are in the order that they arrived, and private so that no view can read a sealed one.
pub type Inbox { tapes: Map<Take, Label> = Map() }

pub fn Inbox.new() -> Inbox { Inbox {} }

// Keeps a tape, or brings a kept one's label up to date. The player's `own` isn't added.
pub fn Inbox.receive(edit self, sent: Take, label: Label, own: Take?) {
  spec was = old @tapes
  claim @tapes.get(sent) == if was.has(sent) or own != sent { some(label) } else { none }
  claim @tapes.keys() == if was.has(sent) or own == sent { was.keys() } else { was.keys() + [sent] }

  // Whatever a link holds, it costs no other friend their tape or their label.
  claim every other: Take { other == sent or @tapes.get(other) == was.get(other) }

  if @tapes.has(sent) or own != sent { @tapes[sent] = label }
}

pub fn Inbox.remove(edit self, gone: Take) {
  claim @tapes.keys() == (old @tapes).keys().filter(other => other != gone)
  claim every other: Take { other == gone or @tapes.get(other) == old @tapes.get(other) }
  claim not @tapes.has(gone)

  @tapes.retain((sent, _) => sent != gone)
}

// What has become of one friend's tape. Each is saved by itself.
pub type Note {
  pub readonly sent: Take,
  // This is none if the tape has been removed.
  label: Label?,
  // When it arrived, in milliseconds. A tape that keeps its place in the older list has none.
  arrived: Int?,
}

pub Note is Json { is_saved = true }

pub Note is Keyed {
  fn key(self) -> Text { @sent.key() }
}

pub fn Note.is_removal(self) -> Bool { @label is none }

// Friends' tapes as one tab has them. Earlier releases saved them all in one `older` list. The
// `saved` notes go over that, and the notes that this tab has yet to save go over both.
pub type Ledger { older: OlderFriends, saved: Map<Take, Note>, unsaved: Map<Take, Note> = Map() }
  claim every sent, note in @unsaved {
    note.sent == sent and note.label != saved_label(@older, @saved, sent)
  }

fn saved_label(older: OlderFriends, saved: Map<Take, Note>, sent: Take) -> Label? {
  if saved.get(sent) is some(note) { note.label } else { older.tapes.get(sent) }
}

fn by_take(notes: [Note]) -> Map<Take, Note> { Map.of(notes, note => (note.sent, note)) }

pub fn Ledger.new(take older: OlderFriends, saved: [Note]) -> Ledger {
  Ledger { older, saved: by_take(saved) }
}

fn Ledger.label(self, sent: Take) -> Label? {
  if @unsaved.get(sent) is some(note) { note.label } else { saved_label(@older, @saved, sent) }
}

// What the tab shows.
pub fn Ledger.inbox(self) -> Inbox {
  claim every sent: Take { result.tapes.get(sent) == @label(sent) }

  var notes = copy @saved
  for sent, note in @unsaved {
    invariant every other: Take {
      notes.get(other)
        == if @unsaved.has(other) and not _rest.has(other) {
          @unsaved.get(other)
        } else {
          @saved.get(other)
        }
    }

    notes[sent] = note
  }

  with_notes(@older, notes)
}

fn with_notes(older: OlderFriends, notes: Map<Take, Note>) -> Inbox {
  claim every sent: Take { result.tapes.get(sent) == saved_label(older, notes, sent) }

  // A tape that was removed and has come back gives up its old place.
  var inbox = Inbox { tapes: older.tapes }
  inbox.tapes.retain((sent, _) => {
    not notes.has(sent) or (notes[sent].label is not none and notes[sent].arrived is none)
  })

  arrivals = in_order(notes)
  for done, sent in arrivals {
    invariant every other: Take {
      inbox.tapes.get(other) == saved_label(older, notes, other)
        or (arrivals[done..].has(other) and notes[other].label is not none)
    }

    if notes[sent].label is some(label) { inbox.tapes[sent] = label }
  }

  inbox
}

// Tapes that arrived at one instant go by their keys, so that every tab agrees.
fn in_order(notes: Map<Take, Note>) -> List<Take> {
  claim every sent: Take { result.has(sent) == notes.has(sent) }

  turns = notes.map((sent, note) => (note.arrived else 0, sent.key(), sent))
  turns.sorted_by(turn => (turn.0, turn.1[..])).map(turn => turn.2)
}

// Takes one tape from a `changed` copy of the inbox, to be saved.
pub fn Ledger.hold(edit self, sent: Take, changed: Inbox, now: Int) {
  claim identical(@older, old @older) and identical(@saved, old @saved)
  claim every other: Take {
    @label(other) == if other == sent { changed.tapes.get(sent) } else { old @label(other) }
  }

  label = changed.tapes.get(sent)
  if label == saved_label(@older, @saved, sent) {
    @unsaved.retain((other, _) => other != sent)
    return
  }

  arrived = if @label(sent) is none {
    some(@next_arrival(now))
  } else if @unsaved.has(sent) {
    @unsaved[sent].arrived
  } else {
    @saved.get(sent)?.arrived
  }

  @unsaved[sent] = Note { sent, label, arrived }
}

// A new tape goes last, even if the device's clock has been put back.
fn Ledger.next_arrival(self, now: Int) -> Int {
  latest = (@saved.values() + @unsaved.values()).filter_map(note => note.arrived).max() else 0

  // Only a damaged time has none after it, and a tie loses nothing.
  max(now, latest.checked_add(1) else latest)
}

// Takes up what's saved now. Where the saved tape has changed too, what's saved stands.
pub fn Ledger.catch_up(edit self, take older: OlderFriends, notes: [Note]) {
  spec was = old self
  claim identical(@older, older) and identical(@saved, by_take(notes))
  claim every sent: Take {
    @label(sent)
      == if saved_label(@older, @saved, sent) == saved_label(was.older, was.saved, sent) {
        was.label(sent)
      } else {
        saved_label(@older, @saved, sent)
      }
  }

  saved = by_take(notes)
  @unsaved.retain((sent, _) => saved_label(older, saved, sent) == saved_label(@older, @saved, sent))
  (@older, @saved) = (older, saved)
}

// Removals come first, since they may make room for the rest.
pub fn Ledger.to_save(self) -> List<Note> {
  // There's none just when every tape that the tab shows is as it's saved.
  claim result.is_empty() == every sent: Take { @label(sent) == saved_label(@older, @saved, sent) }

  @unsaved.values().sorted_by(note => not note.is_removal())
}

// All that shows of a friend's tape while it's sealed.
pub data Sealed { name: Text, points: Int, take_name: Text? }

pub data FriendTape { id: Take, mixtape: Mixtape, outcome: Outcome }

fn play_back(sent: Take, label: Label) -> FriendTape {
  claim result.id == sent and result.mixtape == sent.labeled(label)
  claim score.outcome(result.mixtape.game()) == result.outcome

  mixtape = sent.labeled(label)
  outcome = score.outcome(mixtape.game()) else panic("a take is a whole game")
  FriendTape { id: sent, mixtape, outcome }
}

spec fn Inbox.takes_of(self, number: DealNumber) -> [Take] {
  @tapes.keys().filter(sent => sent.number == number)
}

fn Inbox.of_deal(self, number: DealNumber) -> List<FriendTape> {
  claim result.map(tape => tape.id) == @takes_of(number)
  claim every tape in result { tape == play_back(tape.id, @tapes[tape.id]) }

  @tapes.filter((sent, _) => sent.number == number).map((sent, label) => play_back(sent, label))
}

pub fn FriendTape.sealed(self) -> Sealed {
  Sealed { name: @id.name, points: @outcome.points(), take_name: @mixtape.take_name() }
}

pub fn Inbox.sealed(self, number: DealNumber) -> List<Sealed> {
  // There's one for each of the deal's tapes, in order, and nothing of a label is in it.
  claim result.size == @takes_of(number).size and every at, sent in @takes_of(number) {
    result[at].name == sent.name
      and result[at].points == score.outcome(sent.labeled(Label {}).game())?.points()
      and result[at].take_name == sent.labeled(Label {}).take_name()
  }

  @of_deal(number).map(tape => tape.sealed())
}

// A deal's tapes in full, once the player's `own` game of it has been played.
pub fn Inbox.unsealed(self, number: DealNumber, own: Game) -> List<FriendTape> {
  claim if not own.is_flipped { result.is_empty() }
  claim if own.is_flipped {
    result.map(tape => tape.id) == @takes_of(number)
      and result.map(tape => tape.sealed()) == @sealed(number)
  }

  claim every tape in result {
    tape.mixtape == tape.id.labeled(@tapes[tape.id])
      and score.outcome(tape.mixtape.game()) == tape.outcome
  }

  if own.is_flipped { @of_deal(number) } else { [] }
}

// What a search may know of a friend's tape. Finding a sealed one by a song would give that away.
pub data Known { number: DealNumber, name: Text, unsealed: Mixtape? }

pub spec fn has_played(own: [Mixtape], number: DealNumber) -> Bool {
  any tape in own { tape.number == number and progress(tape.moves).is_flipped }
}

// Every deal's tapes. One is unsealed if the player's `own` tape of its deal has been played.
pub fn Inbox.known(self, own: [Mixtape]) -> List<Known> {
  claim result.size == @tapes.size and every at, sent in @tapes.keys() {
    result[at].number == sent.number
      and result[at].name == sent.name
      and result[at].unsealed
        == if has_played(own, sent.number) { some(sent.labeled(@tapes[sent])) } else { none }
  }

  var played = Set<DealNumber>()
  for at, tape in own {
    invariant every number: DealNumber { played.has(number) == has_played(own[..at], number) }

    if tape.game().is_flipped { played.add(tape.number) }
  }

  @tapes.map((sent, label) => {
    unsealed = if played.has(sent.number) { some(sent.labeled(label)) } else { none }
    Known { number: sent.number, name: sent.name, unsealed }
  })
}

// How many tapes each deal has, in the order that the deals' first tapes arrived.
pub fn Inbox.counts(self) -> Map<DealNumber, Int> {
  claim every number: DealNumber { (result.get(number) else 0) == @takes_of(number).size }

  var counts = Map<DealNumber, Int>()
  for sent, _ in @tapes { counts.increment(sent.number) }
  counts
}
