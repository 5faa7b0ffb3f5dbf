// The tapes that friends have sent, and what may be seen of them.
import json { Json, RawJson }
import ./deck { DealNumber }
import ./game { Game }
import ./label { Label }
import ./library { Mixtape }
import ./rulebook { progress }
import ./score { Outcome }
import ./takes { Take }

pub type Inbox {
  // They're in the order that they arrived, and private so that no view can read a sealed one.
  tapes: Map<Take, Label> = Map(),
  // The JSON of each saved tape that couldn't be read. It's saved again, so that it can be mended.
  pub readonly set_aside: List<Text> = [],
}

pub Inbox is Json

pub fn Inbox.new() -> Inbox { Inbox {} }

// A saved Inbox, with each of its tapes still to be read.
data Unread is Json { tapes: List<RawJson> = [], set_aside: List<Text> = [] }

// If the whole can't be read, this reads one tape at a time. So one that's damaged doesn't take the
// others with it.
pub fn read(saved: Str) -> Inbox? {
  if json.try_decode<Inbox>(saved) is some(whole) { return whole }
  json.try_decode<Unread>(saved)?.salvage()
}

fn Unread.salvage(self) -> Inbox {
  // Every tape that can be read is kept, whatever is beside it. The rest are set aside.
  claim every entry in @tapes {
    if json.try_decode<(Take, Label)>(entry.text()) is some((sent, _)) {
      result.tapes.has(sent)
    } else {
      result.set_aside.has(entry.text())
    }
  }

  claim every text in @set_aside { result.set_aside.has(text) }

  var inbox = Inbox { set_aside: @set_aside }
  for entry in @tapes {
    match json.try_decode<(Take, Label)>(entry.text()) {
      some((sent, label)) if not inbox.tapes.has(sent) => inbox.tapes[sent] = label
      else => inbox.set_aside.push(entry.text())
    }
  }

  inbox
}

// Keeps a tape, or brings a kept one's label up to date. The player's `own` isn't added.
pub fn Inbox.receive(edit self, sent: Take, label: Label, own: Take?) {
  spec was = old @tapes
  claim @tapes.get(sent) == if was.has(sent) or own != sent { some(label) } else { none }
  claim @tapes.keys() == if was.has(sent) or own == sent { was.keys() } else { was.keys() + [sent] }

  // Whatever a link holds, it costs no other friend their tape or their label.
  claim every other: Take { other == sent or @tapes.get(other) == was.get(other) }
  claim @set_aside == old @set_aside

  if @would_change(sent, label, own) { @tapes[sent] = label }
}

pub fn Inbox.would_change(self, sent: Take, label: Label, own: Take?) -> Bool {
  if @tapes.get(sent) is some(kept) { kept != label } else { own != sent }
}

pub fn Inbox.remove(edit self, gone: Take) {
  claim @tapes.keys() == (old @tapes).keys().filter(other => other != gone)
  claim every other: Take { other == gone or @tapes.get(other) == old @tapes.get(other) }
  claim not @tapes.has(gone) and @set_aside == old @set_aside

  @tapes.retain((sent, _) => sent != gone)
}

// For a tab that couldn't save: takes up what other tabs have changed between the saves `was` and
// `now`. Where both have changed one tape, what's saved stands.
pub fn Inbox.catch_up(edit self, was: Inbox, now: Inbox) {
  claim every sent: Take {
    @tapes.get(sent)
      == if now.tapes.get(sent) == was.tapes.get(sent) {
        old @tapes.get(sent)
      } else {
        now.tapes.get(sent)
      }
  }

  claim @set_aside == now.set_aside

  for sent, label in now.tapes {
    invariant every other: Take {
      @tapes.get(other)
        == if now.tapes.has(other)
            and not _rest.has(other)
            and now.tapes.get(other) != was.tapes.get(other) {
              now.tapes.get(other)
            } else {
              old @tapes.get(other)
            }
    }

    if was.tapes.get(sent) != label { @tapes[sent] = label }
  }

  @tapes.retain((sent, _) => now.tapes.has(sent) or not was.tapes.has(sent))
  @set_aside = now.set_aside
}

// All that shows of a friend's tape while it's sealed.
pub data Sealed { name: Text, points: Int, take_name: Text? }

pub data FriendTape { id: Take, mixtape: Mixtape, outcome: Outcome }

fn play_back(sent: Take, label: Label) -> FriendTape {
  claim result.id == sent and result.mixtape == sent.labeled(label)
  claim score.outcome(result.mixtape.game()) == result.outcome

  mixtape = sent.labeled(label)
  outcome = score.outcome(mixtape.game()) else panic("a take is a whole game")
  FriendTape { id: sent, mixtape, outcome }
}

spec fn Inbox.takes_of(self, number: DealNumber) -> [Take] {
  @tapes.keys().filter(sent => sent.number == number)
}

fn Inbox.of_deal(self, number: DealNumber) -> List<FriendTape> {
  claim result.map(tape => tape.id) == @takes_of(number)
  claim every tape in result { tape == play_back(tape.id, @tapes[tape.id]) }

  @tapes.filter((sent, _) => sent.number == number).map((sent, label) => play_back(sent, label))
}

pub fn FriendTape.sealed(self) -> Sealed {
  Sealed { name: @id.name, points: @outcome.points(), take_name: @mixtape.take_name() }
}

pub fn Inbox.sealed(self, number: DealNumber) -> List<Sealed> {
  // There's one for each of the deal's tapes, in order, and nothing of a label is in it.
  claim result.size == @takes_of(number).size and every at, sent in @takes_of(number) {
    result[at].name == sent.name
      and result[at].points == score.outcome(sent.labeled(Label {}).game())?.points()
      and result[at].take_name == sent.labeled(Label {}).take_name()
  }

  @of_deal(number).map(tape => tape.sealed())
}

// A deal's tapes in full, once the player's `own` game of it has been played.
pub fn Inbox.unsealed(self, number: DealNumber, own: Game) -> List<FriendTape> {
  claim if not own.is_flipped { result.is_empty() }
  claim if own.is_flipped {
    result.map(tape => tape.id) == @takes_of(number)
      and result.map(tape => tape.sealed()) == @sealed(number)
  }

  claim every tape in result {
    tape.mixtape == tape.id.labeled(@tapes[tape.id])
      and score.outcome(tape.mixtape.game()) == tape.outcome
  }

  if own.is_flipped { @of_deal(number) } else { [] }
}

// What a search may know of a friend's tape. Finding a sealed one by a song would give that away.
pub data Known { number: DealNumber, name: Text, unsealed: Mixtape? }

pub spec fn has_played(own: [Mixtape], number: DealNumber) -> Bool {
  any tape in own { tape.number == number and progress(tape.moves).is_flipped }
}

// Every deal's tapes. One is unsealed if the player's `own` tape of its deal has been played.
pub fn Inbox.known(self, own: [Mixtape]) -> List<Known> {
  claim result.size == @tapes.size and every at, sent in @tapes.keys() {
    result[at].number == sent.number
      and result[at].name == sent.name
      and result[at].unsealed
        == if has_played(own, sent.number) { some(sent.labeled(@tapes[sent])) } else { none }
  }

  var played = Set<DealNumber>()
  for at, tape in own {
    invariant every number: DealNumber { played.has(number) == has_played(own[..at], number) }

    if tape.game().is_flipped { played.add(tape.number) }
  }

  @tapes.map((sent, label) => {
    unsealed = if played.has(sent.number) { some(sent.labeled(label)) } else { none }
    Known { number: sent.number, name: sent.name, unsealed }
  })
}

// How many tapes each deal has, in the order that the deals' first tapes arrived.
pub fn Inbox.counts(self) -> Map<DealNumber, Int> {
  claim every number: DealNumber { (result.get(number) else 0) == @takes_of(number).size }

  var counts = Map<DealNumber, Int>()
  for sent, _ in @tapes { counts.increment(sent.number) }
  counts
}
