// The ledger of friends' tapes. ledger.stet says how it differs from the player's own.
import json { Json }
import ../deck { DealNumber }
import ../inbox { Inbox }
import ../label { Label }
import ../takes { Take }
import ./drawer { Keyed }
import ./ledger { Filing, Ledger }
import ./older { OlderLists }

part friend_order

// A friend's tape as it's saved, by itself.
pub type FiledTake {
  sent: Take,
  // This is none if the tape has been removed.
  label: Label?,
  // When it arrived, in milliseconds. A tape that keeps its place in the older list has none.
  arrived: Int?,
}

pub FiledTake is Json { is_saved = true }

pub FiledTake is Keyed {
  fn key(self) -> Text { @sent.key() }
}

type FiledByTake = Map<Take, Frozen<FiledTake>>

pub type FriendLedger { older: Map<Take, Label>, filed: FiledByTake, unsaved: FiledByTake = Map() }
  claim every sent, tape in @unsaved {
    tape.sent == sent and tape.label != saved_label(@older, @filed, sent)
  }

fn by_take(filed: [Frozen<FiledTake>]) -> FiledByTake { Map.of(filed, tape => (tape.sent, tape)) }

// What's filed always stands over the older list.
fn saved_label(older: Map<Take, Label>, filed: FiledByTake, sent: Take) -> Label? {
  if filed.get(sent) is some(tape) { tape.label } else { older.get(sent) }
}

fn FriendLedger.saved(self, sent: Take) -> Label? { saved_label(@older, @filed, sent) }

fn FriendLedger.label(self, sent: Take) -> Label? {
  if @unsaved.get(sent) is some(tape) { tape.label } else { @saved(sent) }
}

pub FriendLedger is Ledger {
  Id = Take
  Tapes = Inbox
  Filed = FiledTake

  fn load(older: OlderLists, filed: [Frozen<FiledTake>]) -> FriendLedger {
    FriendLedger { older: older.friends.tapes, filed: by_take(filed) }
  }

  fn shown(self) -> Inbox {
    claim every sent: Take { result.label(sent) == @label(sent) }
    claim @lists(result.takes())

    var newer = copy @filed
    for sent, tape in @unsaved { newer[sent] = tape }

    Inbox.of(@laid_over(newer))
  }

  fn hold(edit self, sent: Take, changed: Inbox, now: Int) {
    claim identical(@older, old @older) and identical(@filed, old @filed)
    claim every other: Take {
      @label(other) == if other == sent { changed.label(sent) } else { old @label(other) }
    }

    // A tape that stays keeps its place, a new one goes last, and a removal moves no other.
    spec is_kept = changed.label(sent) is not none
    spec is_plain = old @has_next_arrival() and not old @is_undoing(sent, changed.label(sent))
    claim every was: List<Take> {
      if (old self).lists(was) and not is_kept { @lists(was.filter(other => other != sent)) }
    }

    claim every was: List<Take> {
      if (old self).lists(was) and is_kept and is_plain {
        @lists(if was.has(sent) { was } else { was + [sent] })
      }
    }

    claim every other: Take { other == sent or @turn(other) == old @turn(other) }

    @set_label(sent, changed.label(sent), now)
    proof if not is_kept { removal_moves_no_other(old self, self, sent) }
    proof if is_kept and is_plain { stays_or_goes_last(old self, self, sent) }
  }

  // Removals come first, since they may make room for the rest.
  fn to_save(self) -> List<Take> {
    claim every sent: Take { result.has(sent) == (@label(sent) != @saved(sent)) }

    @unsaved.keys().sorted_by(sent => @unsaved[sent].label is not none)
  }

  // A removal is filed only to hide a tape that's in the older list.
  fn filing(self, sent: Take) -> Filing<FiledTake> {
    tape = @unsaved[sent].value
    if tape.label is none and not @older.has(sent) { :remove(tape) } else { :put(tape) }
  }

  fn mark_saved(edit self, sent: Take) {
    claim every other: Take {
      @label(other) == old @label(other)
        and @saved(other) == if other == sent { @label(sent) } else { old @saved(other) }
    }

    claim every takes: List<Take> { @lists(takes) == (old self).lists(takes) }

    filing = @filing(sent)
    @unsaved.retain((other, _) => other != sent)
    match filing {
      :put(tape) => @filed[sent] = Frozen.of(tape)
      :remove(_) => @filed.swap_remove(sent)
    }

    prove every other: Take { @turn(other) == old @turn(other) }
  }

  fn catch_up(edit self, older: OlderLists, filed: [Frozen<FiledTake>]) -> List<DealNumber> {
    spec was = old self
    claim identical(@older, older.friends.tapes) and identical(@filed, by_take(filed))
    claim every sent: Take {
      @label(sent) == if @saved(sent) == was.saved(sent) { was.label(sent) } else { @saved(sent) }
    }

    // If nothing has changed, neither has the order, however the browser lists its keys.
    claim if identical(@older, was.older) and @filed == was.filed {
      every takes: List<Take> { @lists(takes) == was.lists(takes) }
    }

    now = FriendLedger.load(older, filed)
    @unsaved.retain((sent, _) => now.saved(sent) == saved_label(@older, @filed, sent))
    (@older, @filed) = (take now.older, take now.filed)
    prove if identical(@older, was.older) and @filed == was.filed {
      every sent: Take { @turn(sent) == was.turn(sent) }
    }

    []
  }
}

fn FriendLedger.set_label(edit self, sent: Take, take label: Label?, now: Int) {
  if label == @saved(sent) {
    @unsaved.retain((other, _) => other != sent)
    return
  }

  arrived = if @label(sent) is none {
    some(@next_arrival(now))
  } else if @unsaved.has(sent) {
    @unsaved[sent].arrived
  } else {
    @filed.get(sent)?.arrived
  }

  @unsaved[sent] = Frozen.of(FiledTake { sent, label, arrived })
}
