// The ledger of the player's own tapes. ledger.stet says how it differs from the friends'.
import json { Json }
import ../deck { DealNumber }
import ../library { Library, Mixtape, leaves_others_alone }
import ./drawer { Keyed }
import ./ledger { Filing, Ledger }
import ./older { OlderLists, reach }

part own_order

// A tape as it's saved, by itself. Its `place` puts the deals in the order that they were begun.
pub type FiledMixtape { place: Int, tape: Mixtape }

pub FiledMixtape is Json { is_saved = true }

pub FiledMixtape is Keyed {
  fn key(self) -> Text { "{@tape.number}" }
}

type FiledByDeal = Map<DealNumber, Frozen<FiledMixtape>>

pub type OwnLedger {
  older: Map<DealNumber, Mixtape>,
  filed: FiledByDeal,
  unsaved: Map<DealNumber, Mixtape> = Map(),
}
  claim every number, tape in @older { tape.number == number }
  claim every number, one in @filed { one.tape.number == number }
  claim every number, tape in @unsaved { tape.number == number }

// A tab that's running an earlier release can go on saving, so the further tape stands.
fn OwnLedger.saved(self, number: DealNumber) -> read Mixtape? {
  claim (result is not none) == (@older.has(number) or @filed.has(number))

  one = @filed.get(number) else return @older.get(number)
  if @older.get(number) is some(tape) and reach(tape) > reach(one.tape) { tape } else { one.tape }
}

fn OwnLedger.tape(self, number: DealNumber) -> read Mixtape? {
  if @unsaved.get(number) is some(tape) { tape } else { @saved(number) }
}

pub OwnLedger is Ledger {
  Id = DealNumber
  Tapes = Library
  Filed = FiledMixtape

  fn load(older: OlderLists, filed: [Frozen<FiledMixtape>]) -> OwnLedger {
    // No deal is lost or set back, and the older ones keep their places.
    spec tapes = result.shown().tapes
    claim tapes.size >= older.own.tapes.size and every at, tape in older.own.tapes {
      tapes[at].number == tape.number and reach(tapes[at]) >= reach(tape)
    }

    claim every one in filed {
      result.filed.has(one.tape.number) and any tape in tapes { tape.number == one.tape.number }
    }

    // Each tape is just as it was saved, and an older one stands only if none that's filed is as
    // far.
    claim every tape in tapes {
      (any one in filed { one.tape == tape })
        or (older.own.tapes.has(tape) and is_further(tape, result.filed.values()))
    }

    OwnLedger {
      older: Map.of(older.own.tapes, tape => (tape.number, tape)),
      filed: Map.of(filed, one => (one.tape.number, one)),
    }
  }

  fn shown(self) -> Library {
    claim every number: DealNumber { result.tape(number) == (@tape(number) else blank(number)) }
    claim result.tapes.size == @order().size and every at, number in @order() {
      result.tapes[at].number == number and result.tapes[at] == @tape(number)
    }

    Library.of(@order().map(number => @tape(number) else blank(number)))
  }

  fn hold(edit self, number: DealNumber, changed: Library, now: Int) {
    claim identical(@older, old @older) and identical(@filed, old @filed)
    claim every other: DealNumber {
      @shown().tape(other)
        == if other == number { changed.tape(number) } else { old @shown().tape(other) }
    }

    // Every other deal keeps its place on the shelf, and one that's just been begun goes last.
    claim leaves_others_alone(old @shown(), @shown(), number)

    // So all that a Library claims of a move, a label or a retake is true of what's shown.
    claim if leaves_others_alone(old @shown(), changed, number)
        and changed.tape(number) != blank(number) {
      @shown() == changed
    }

    // A deal that's still blank, as after a refused move, isn't put on the shelf.
    tape = changed.tape(number)
    if @saved(number) == tape {
      @unsaved.retain((other, _) => other != number)
      proof others_wait_in_turn(old self, self, number)
    } else if @tape(number) is not none or tape != blank(number) {
      @unsaved[number] = tape
      prove @begun_here()
        == old @begun_here() + if old @tape(number) is none { [number] } else { [] }
    }

    prove @order() == old @order()
      or (old @tape(number) is none and @order() == old @order() + [number])
  }

  fn to_save(self) -> List<DealNumber> {
    claim every number: DealNumber { result.has(number) or @tape(number) == @saved(number) }

    @unsaved.keys()
  }

  // A tape keeps its place among those that are filed, and a new one goes last.
  fn filing(self, number: DealNumber) -> Filing<FiledMixtape> {
    claim result is :put(one) and one.tape == @unsaved.get(number)

    :put(@filed_as(number))
  }

  fn mark_saved(edit self, number: DealNumber) {
    claim @filed.has(number) and old @filing(number) == :put(@filed[number].value)
    claim every other: DealNumber { other == number or @tape(other) == old @tape(other) }

    // Saving moves no deal, unless it's a new one and an earlier tape had to be left unsaved.
    claim if old @has_next_place()
        and (old @saved(number) is not none or old @to_save().first() == number) {
      @order() == old @order()
    }

    @filed[number] = Frozen.of(@filed_as(number))
    @unsaved.retain((other, _) => other != number)
    proof others_wait_in_turn(old self, self, number)
    proof if old @has_next_place() { filed_last_or_in_place(old @filed, @filed, number) }
  }

  fn catch_up(edit self, older: OlderLists, filed: [Frozen<FiledMixtape>]) -> List<DealNumber> {
    spec was = old self
    spec loaded = OwnLedger.load(older, filed)
    claim identical(@older, loaded.older) and identical(@filed, loaded.filed)

    // Nothing that another tab has saved is erased. A saved tape is replaced only by this tab's own
    // version of that very tape.
    claim every number: DealNumber {
      if @saved(number) is some(tape) {
        @tape(number) == tape or (was.saved(number) == tape and was.unsaved.has(number))
      }
    }

    // No unsaved work goes without a word, or for any other reason.
    claim every number, tape in was.unsaved { result.has(number) or @tape(number) == tape }
    claim every number: DealNumber {
      result.has(number)
        == (was.unsaved.has(number)
          and @saved(number) is not none
          and @saved(number) != was.saved(number))
    }

    // If nothing has changed, neither has the shelf, however the browser lists its keys.
    claim if identical(@older, was.older) and @filed == was.filed { @shown() == was.shown() }

    now = OwnLedger.load(older, filed)
    dropped = @unsaved.keys().filter(number => {
      now.saved(number) is not none and now.saved(number) != @saved(number)
    })

    @unsaved.retain((number, _) => not dropped.has(number))
    (@older, @filed) = (take now.older, take now.filed)
    proof if identical(@older, was.older) and @filed == was.filed {
      prove dropped.is_empty()
      shows_the_same(was, self)
    }

    dropped
  }
}

fn blank(number: DealNumber) -> Mixtape { Library().tape(number) }

fn OwnLedger.filed_as(self, number: DealNumber) -> FiledMixtape {
  FiledMixtape { place: @filed.get(number)?.place else @next_place(), tape: @unsaved[number] }
}

spec fn is_further(tape: Mixtape, filed: [Frozen<FiledMixtape>]) -> Bool {
  every one in filed {
    one.tape.number != tape.number or reach(tape) > reach(one.tape)
  }
}
