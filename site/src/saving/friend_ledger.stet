// The ledger of friends' tapes. ledger.stet says how it differs from the player's own.
import json { Json }
import ../deck { DealNumber }
import ../inbox { Inbox }
import ../label { Label }
import ../takes { Take }
import ./drawer { Keyed }
import ./ledger { Filing, Ledger }
import ./older { OlderLists }

// A friend's tape as it's saved, by itself.
pub type FiledTake {
  sent: Take,
  // This is none if the tape has been removed.
  label: Label?,
  // When it arrived, in milliseconds. A tape that keeps its place in the older list has none.
  arrived: Int?,
}

pub FiledTake is Json { is_saved = true }

pub FiledTake is Keyed {
  fn key(self) -> Text { @sent.key() }
}

pub type FriendLedger {
  older: Map<Take, Label>,
  filed: Map<Take, FiledTake>,
  unsaved: Map<Take, FiledTake> = Map(),
}
  claim every sent, tape in @unsaved {
    tape.sent == sent and tape.label != saved_label(@older, @filed, sent)
  }

fn by_take(filed: [FiledTake]) -> Map<Take, FiledTake> { Map.of(filed, tape => (tape.sent, tape)) }

// What's filed always stands over the older list.
fn saved_label(older: Map<Take, Label>, filed: Map<Take, FiledTake>, sent: Take) -> Label? {
  if filed.get(sent) is some(tape) { tape.label } else { older.get(sent) }
}

fn FriendLedger.saved(self, sent: Take) -> Label? { saved_label(@older, @filed, sent) }

fn FriendLedger.label(self, sent: Take) -> Label? {
  if @unsaved.get(sent) is some(tape) { tape.label } else { @saved(sent) }
}

pub FriendLedger is Ledger {
  Id = Take
  Tapes = Inbox
  Filed = FiledTake

  fn load(older: OlderLists, filed: [FiledTake]) -> FriendLedger {
    FriendLedger { older: older.friends.tapes, filed: by_take(filed) }
  }

  fn shown(self) -> Inbox {
    claim every sent: Take { result.label(sent) == @label(sent) }

    var newer = copy @filed
    for sent, tape in @unsaved {
      invariant every other: Take {
        newer.get(other)
          == if @unsaved.has(other) and not _rest.has(other) {
            @unsaved.get(other)
          } else {
            @filed.get(other)
          }
      }

      newer[sent] = tape
    }

    Inbox.of(laid_over(@older, newer))
  }

  fn hold(edit self, sent: Take, changed: Inbox, now: Int) {
    claim identical(@older, old @older) and identical(@filed, old @filed)
    claim every other: Take {
      @label(other) == if other == sent { changed.label(sent) } else { old @label(other) }
    }

    label = changed.label(sent)
    if label == @saved(sent) {
      @unsaved.retain((other, _) => other != sent)
      return
    }

    arrived = if @label(sent) is none {
      some(@next_arrival(now))
    } else if @unsaved.has(sent) {
      @unsaved[sent].arrived
    } else {
      @filed.get(sent)?.arrived
    }

    @unsaved[sent] = FiledTake { sent, label, arrived }
  }

  // Removals come first, since they may make room for the rest.
  fn to_save(self) -> List<Take> {
    claim every sent: Take { result.has(sent) == (@label(sent) != @saved(sent)) }

    @unsaved.keys().sorted_by(sent => @unsaved[sent].label is not none)
  }

  // A removal is filed only to hide a tape that's in the older list.
  fn filing(self, sent: Take) -> Filing<FiledTake> {
    tape = @unsaved[sent]
    if tape.label is none and not @older.has(sent) { :remove(tape) } else { :put(tape) }
  }

  fn mark_saved(edit self, sent: Take) {
    claim every other: Take {
      @label(other) == old @label(other)
        and @saved(other) == if other == sent { @label(sent) } else { old @saved(other) }
    }

    filing = @filing(sent)
    @unsaved.retain((other, _) => other != sent)
    match filing {
      :put(tape) => @filed[sent] = tape
      :remove(_) => @filed.swap_remove(sent)
    }
  }

  fn catch_up(edit self, older: OlderLists, filed: [FiledTake]) -> List<DealNumber> {
    spec was = old self
    claim identical(@older, older.friends.tapes) and identical(@filed, by_take(filed))
    claim every sent: Take {
      @label(sent) == if @saved(sent) == was.saved(sent) { was.label(sent) } else { @saved(sent) }
    }

    now = FriendLedger.load(older, filed)
    @unsaved.retain((sent, _) => now.saved(sent) == saved_label(@older, @filed, sent))
    (@older, @filed) = (take now.older, take now.filed)
    []
  }
}

fn laid_over(older: Map<Take, Label>, newer: Map<Take, FiledTake>) -> Map<Take, Label> {
  claim every sent: Take { result.get(sent) == saved_label(older, newer, sent) }

  // A tape that was removed and has come back gives up its old place.
  var tapes = copy older
  tapes.retain((sent, _) => {
    not newer.has(sent) or (newer[sent].label is not none and newer[sent].arrived is none)
  })

  arrivals = in_order(newer)
  for done, sent in arrivals {
    invariant every other: Take {
      tapes.get(other) == saved_label(older, newer, other)
        or (arrivals[done..].has(other) and newer[other].label is not none)
    }

    if newer[sent].label is some(label) { tapes[sent] = label }
  }

  tapes
}

// Tapes that arrived at one instant go by their keys, so that every tab agrees.
fn in_order(newer: Map<Take, FiledTake>) -> List<Take> {
  claim every sent: Take { result.has(sent) == newer.has(sent) }

  turns = newer.map((sent, tape) => (tape.arrived else 0, sent.key(), sent))
  turns.sorted_by(turn => (turn.0, turn.1[..])).map(turn => turn.2)
}

// A new tape goes last, even if the device's clock has been put back.
fn FriendLedger.next_arrival(self, now: Int) -> Int {
  latest = (@filed.values() + @unsaved.values()).filter_map(tape => tape.arrived).max() else 0

  // Only a damaged time has none after it, and a tie loses nothing.
  max(now, latest.checked_add(1) else latest)
}
