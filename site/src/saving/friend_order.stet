// The order of friends' tapes, and the proofs that it's kept.
part of friend_ledger

// Whether these are just the ledger's tapes, in order: first those that keep their places in the
// older list, and then the rest as they arrived.
spec fn FriendLedger.lists(self, takes: [Take]) -> Bool {
  (every sent: Take { takes.has(sent) == (@label(sent) is not none) })
    and takes.strictly_sorted((a, b) => @goes_before(a, b))
}

spec fn FriendLedger.goes_before(self, a: Take, b: Take) -> Bool {
  @turn(a) is some(first)
    and @turn(b) is some(second)
    and (first, a.key_bytes()) < (second, b.key_bytes())
}

// Whether a tape has arrived since the older list, and then when, or else its place in that list.
spec fn turn(older: Map<Take, Label>, sent: Take, tape: Frozen<FiledTake>?) -> (Bool, Int)? {
  if tape is some(one) {
    if one.label is none { return none }
    if one.arrived is not none or not older.has(sent) { return (true, one.arrived else 0) }
  }

  if older.has(sent) { (false, older.keys().find(sent) else 0) } else { none }
}

spec fn FriendLedger.turn(self, sent: Take) -> (Bool, Int)? { turn(@older, sent, @latest(sent)) }

spec fn FriendLedger.latest(self, sent: Take) -> Frozen<FiledTake>? {
  if @unsaved.has(sent) { @unsaved.get(sent) } else { @filed.get(sent) }
}

// So every tab that has the same tapes lists them alike.
pub proof fn has_one_order(ledger: FriendLedger, a: List<Take>, b: List<Take>) {
  require ledger.lists(a) and ledger.lists(b)
  claim a == b

  same_members_sorted(a, b, (first, second) => ledger.goes_before(first, second))
}

proof fn removal_moves_no_other(was: FriendLedger, now: FriendLedger, gone: Take) {
  require now.label(gone) is none
  require every other: Take { other == gone or now.turn(other) == was.turn(other) }
  claim every takes: List<Take> {
    if was.lists(takes) { now.lists(takes.filter(other => other != gone)) }
  } by {
    prove if was.lists(takes) {
      takes.filter(other => other != gone).strictly_sorted((a, b) => was.goes_before(a, b))
    }
  }
}

proof fn stays_or_goes_last(was: FriendLedger, now: FriendLedger, sent: Take) {
  require every other: Take { other == sent or now.turn(other) == was.turn(other) }
  require now.turn(sent) is some(last)
    and if was.turn(sent) is some(kept) {
      last == kept
    } else {
      every other: Take {
        if was.turn(other) is some(earlier) { earlier < last }
      }
    }

  claim every takes: List<Take> {
    if was.lists(takes) {
      now.lists(if takes.has(sent) { takes } else { takes + [sent] })
    }
  } by {
    prove if was.lists(takes) { takes.strictly_sorted((a, b) => now.goes_before(a, b)) }
  }
}

// Lays the filed and unsaved tapes, which are the `newer` ones, over the older list.
fn FriendLedger.laid_over(self, newer: FiledByTake) -> Map<Take, Label> {
  proved require every sent: Take { newer.get(sent) == @latest(sent) }
  claim every sent: Take { result.get(sent) == @label(sent) }
  claim @lists(result.keys())

  // A tape that was removed and has come back gives up its old place.
  var tapes = copy @older
  tapes.retain((sent, _) => {
    not newer.has(sent) or (newer[sent].label is not none and newer[sent].arrived is none)
  })

  prove every sent: Take { tapes.has(sent) == (@turn(sent)?.0 == false) }
  prove every at, sent in @older.keys() { @older.keys().find(sent) == at }
  prove tapes.keys()
    .strictly_sorted((a, b) => (@older.keys().find(a) else 0) < (@older.keys().find(b) else 0))
  arrivals = in_order(newer)
  for done, sent in arrivals {
    invariant every other: Take {
      tapes.get(other) == @label(other)
        or (arrivals[done..].has(other) and newer[other].label is not none)
    }

    invariant every other: Take {
      tapes.has(other)
        == (@turn(other) is some((has_arrived, _))
          and (not has_arrived or arrivals[..done].has(other)))
    }

    invariant tapes.keys().strictly_sorted((a, b) => @goes_before(a, b))

    if newer[sent].label is some(label) {
      prove tapes.has(sent) or every other in tapes.keys() {
        @goes_before(other, sent) and not @goes_before(sent, other)
      }

      tapes[sent] = label
    }
  }

  tapes
}

// Tapes that arrived at one instant go by their keys, so that every tab agrees.
fn in_order(newer: FiledByTake) -> List<Take> {
  claim every sent: Take { result.has(sent) == newer.has(sent) }
  claim result.strictly_sorted(
    (a, b) => (newer.get(a)?.arrived else 0, a.key_bytes())
      < (newer.get(b)?.arrived else 0, b.key_bytes())
  )

  prove every a: Take {
    every b: Take { a == b or a.key_bytes() != b.key_bytes() }
  } by {
    if a.key_bytes() == b.key_bytes() { takes.no_two_share_a_key(a, b) }
  }

  turns = newer.map((sent, tape) => (tape.arrived else 0, sent.key(), sent))
  turns.sorted_by(turn => (turn.0, turn.1[..])).map(turn => turn.2)
}

// A new tape goes last, even if the device's clock has been put back.
fn FriendLedger.next_arrival(self, now: Int) -> Int {
  claim if @has_next_arrival() {
    every sent: Take {
      if @latest(sent) is some(tape) { result > (tape.arrived else 0) }
    }
  }

  latest = (@filed.values() + @unsaved.values()).map(tape => tape.arrived else 0).max() else 0

  // Only a damaged time has none after it, and a tie loses nothing.
  max(now, latest.checked_add(1) else latest)
}

spec fn FriendLedger.has_next_arrival(self) -> Bool {
  every tape in @filed.values() + @unsaved.values() { tape.arrived != Int.max_value() }
}

// Whether this label undoes a removal that was never saved, which puts the tape back in its place.
spec fn FriendLedger.is_undoing(self, sent: Take, label: Label?) -> Bool {
  label == @saved(sent) and turn(@older, sent, @filed.get(sent)) != @turn(sent)
}

// After a link or a removal, the page shows just the changed copy, in its order, whether or not
// that's been saved. So all that an Inbox claims of those two is true of what's shown.
pub fn shows_the_copy(
  before: FriendLedger,
  sent: Take,
  label: Label?,
  own: Take?,
  now: Int,
  has_room: Bool,
) -> Bool {
  claim result
    or (label is not none and (before.is_undoing(sent, label) or not before.has_next_arrival()))

  was = before.shown()
  var ledger = copy before, changed = copy was
  if label is some(written) { changed.receive(sent, written, own) } else { changed.remove(sent) }
  ledger.hold(sent, changed, now)
  prove before.lists(was.takes())
  prove ledger.lists(changed.takes())
    or (label is not none and (before.is_undoing(sent, label) or not before.has_next_arrival()))
  if has_room and ledger.to_save().has(sent) { ledger.mark_saved(sent) }
  shown = ledger.shown()
  proof if ledger.lists(changed.takes()) { has_one_order(ledger, shown.takes(), changed.takes()) }
  shown == changed and shown.takes() == changed.takes()
}
