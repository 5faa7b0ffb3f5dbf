// The tapes that friends have sent, and what may be seen of them.
import ./deck { DealNumber }
import ./game { Game }
import ./label { Label }
import ./library { Mixtape }
import ./rulebook { progress }
import ./score { Outcome }
import ./takes { Take }

// The tapes are in the order that they arrived, and private so that no view can read a sealed one.
pub type Inbox { tapes: Map<Take, Label> = Map() }

pub fn Inbox.new() -> Inbox { Inbox {} }

pub fn Inbox.of(take tapes: Map<Take, Label>) -> Inbox { Inbox { tapes } }

// These two are for saving a tape, sealed or not, so package.stet keeps them from the views.
pub fn Inbox.takes(self) -> List<Take> { @tapes.keys() }

pub fn Inbox.label(self, sent: Take) -> Label? { @tapes.get(sent) }

// Keeps a tape, or brings a kept one's label up to date. The player's `own` isn't added.
// The page changes a copy, which saving/friend_order.stet proves to be what it then shows.
pub fn Inbox.receive(edit self, sent: Take, label: Label, own: Take?) {
  spec was = old @tapes
  claim @tapes.get(sent) == if was.has(sent) or own != sent { some(label) } else { none }
  claim @tapes.keys() == if was.has(sent) or own == sent { was.keys() } else { was.keys() + [sent] }

  // Whatever a link holds, it costs no other friend their tape or their label.
  claim every other: Take { other == sent or @tapes.get(other) == was.get(other) }

  if @tapes.has(sent) or own != sent { @tapes[sent] = label }
}

pub fn Inbox.remove(edit self, gone: Take) {
  claim @tapes.keys() == (old @tapes).keys().filter(other => other != gone)
  claim every other: Take { other == gone or @tapes.get(other) == old @tapes.get(other) }

  @tapes.retain((sent, _) => sent != gone)
}

// All that shows of a friend's tape while it's sealed.
pub data Sealed { name: Text, points: Int, take_name: Text? }

pub data FriendTape { id: Take, mixtape: Mixtape, outcome: Outcome }

fn play_back(sent: Take, label: Label) -> FriendTape {
  claim result.id == sent and result.mixtape == sent.labeled(label)
  claim score.outcome(result.mixtape.game()) == result.outcome

  mixtape = sent.labeled(label)
  outcome = score.outcome(mixtape.game()) else panic("a take is a whole game")
  FriendTape { id: sent, mixtape, outcome }
}

spec fn Inbox.takes_of(self, number: DealNumber) -> [Take] {
  @tapes.keys().filter(sent => sent.number == number)
}

fn Inbox.of_deal(self, number: DealNumber) -> List<FriendTape> {
  claim result.map(tape => tape.id) == @takes_of(number)
  claim every tape in result { tape == play_back(tape.id, @tapes[tape.id]) }

  @tapes.filter((sent, _) => sent.number == number).map((sent, label) => play_back(sent, label))
}

pub fn FriendTape.sealed(self) -> Sealed {
  Sealed { name: @id.name, points: @outcome.points(), take_name: @mixtape.take_name() }
}

pub fn Inbox.sealed(self, number: DealNumber) -> List<Sealed> {
  // There's one for each of the deal's tapes, in order, and nothing of a label is in it.
  claim result.size == @takes_of(number).size and every at, sent in @takes_of(number) {
    result[at].name == sent.name
      and result[at].points == score.outcome(sent.labeled(Label {}).game())?.points()
      and result[at].take_name == sent.labeled(Label {}).take_name()
  }

  @of_deal(number).map(tape => tape.sealed())
}

// A deal's tapes in full, once the player's `own` game of it has been played.
pub fn Inbox.unsealed(self, number: DealNumber, own: Game) -> List<FriendTape> {
  claim if not own.is_flipped { result.is_empty() }
  claim if own.is_flipped {
    result.map(tape => tape.id) == @takes_of(number)
      and result.map(tape => tape.sealed()) == @sealed(number)
  }

  claim every tape in result {
    tape.mixtape == tape.id.labeled(@tapes[tape.id])
      and score.outcome(tape.mixtape.game()) == tape.outcome
  }

  if own.is_flipped { @of_deal(number) } else { [] }
}

// What a search may know of a friend's tape. Finding a sealed one by a song would give that away.
pub data Known { number: DealNumber, name: Text, unsealed: Mixtape? }

pub spec fn has_played(own: [Mixtape], number: DealNumber) -> Bool {
  any tape in own { tape.number == number and progress(tape.moves).is_flipped }
}

// Every deal's tapes. One is unsealed if the player's `own` tape of its deal has been played.
pub fn Inbox.known(self, own: [Mixtape]) -> List<Known> {
  claim result.size == @tapes.size and every at, sent in @tapes.keys() {
    result[at].number == sent.number
      and result[at].name == sent.name
      and result[at].unsealed
        == if has_played(own, sent.number) { some(sent.labeled(@tapes[sent])) } else { none }
  }

  var played = Set<DealNumber>()
  for at, tape in own {
    invariant every number: DealNumber { played.has(number) == has_played(own[..at], number) }

    if tape.game().is_flipped { played.add(tape.number) }
  }

  @tapes.map((sent, label) => {
    unsealed = if played.has(sent.number) { some(sent.labeled(label)) } else { none }
    Known { number: sent.number, name: sent.name, unsealed }
  })
}

// How many tapes each deal has, in the order that the deals' first tapes arrived.
pub fn Inbox.counts(self) -> Map<DealNumber, Int> {
  claim every number: DealNumber { (result.get(number) else 0) == @takes_of(number).size }

  var counts = Map<DealNumber, Int>()
  for sent, _ in @tapes { counts.increment(sent.number) }
  counts
}
