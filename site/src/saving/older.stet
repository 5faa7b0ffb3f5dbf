// Earlier releases saved the player's tapes in one list, and friends' in another. Both are still
// read, and all of this file is only for that.
import json { Json, RawJson }
import ../deck { DealNumber }
import ../label { Label }
import ../library { Mixtape, is_one_per_deal }
import ../takes { Take }

// In both lists, `set_aside` has the JSON of each tape that couldn't be read, or was there twice.
// The shelf reports those, and they stay in the saved list, where they can be mended.
pub type OlderTapes {
  pub readonly tapes: List<Mixtape> = [],
  pub readonly set_aside: List<Text> = [],
}
  // allow(slow-guard): ten years of daily tapes are only 3,650.
  claim is_one_per_deal(@tapes)

pub type OlderFriends {
  internal readonly tapes: Map<Take, Label> = Map(),
  pub readonly set_aside: List<Text> = [],
}

pub OlderTapes is Json

pub OlderFriends is Json

pub data OlderLists { own: OlderTapes, friends: OlderFriends }

pub fn OlderTapes.new() -> OlderTapes { OlderTapes {} }

pub fn OlderFriends.new() -> OlderFriends { OlderFriends {} }

// Either list, with each of its tapes still to be read. If the whole can't be read, it's read one
// tape at a time, so that one that's damaged doesn't take the others with it.
data Unread is Json { tapes: List<RawJson> = [], set_aside: List<Text> = [] }

pub fn read_tapes(saved: Str) -> OlderTapes? {
  if json.try_decode<OlderTapes>(saved) is some(whole) { return whole }
  json.try_decode<Unread>(saved)?.salvage_tapes()
}

pub fn read_friends(saved: Str) -> OlderFriends? {
  if json.try_decode<OlderFriends>(saved) is some(whole) { return whole }
  json.try_decode<Unread>(saved)?.salvage_friends()
}

fn Unread.salvage_tapes(self) -> OlderTapes {
  // Each deal's first tape that can be read is kept, whatever is beside it. The rest are set aside.
  claim every at, entry in @tapes {
    if json.try_decode<Mixtape>(entry.text()) is some(tape)
        and not has_deal(@tapes[..at], tape.number) {
      result.tapes.has(tape)
    } else {
      result.set_aside.has(entry.text())
    }
  }

  claim every text in @set_aside { result.set_aside.has(text) }
  claim result.tapes.size + result.set_aside.size == @tapes.size + @set_aside.size

  var list = OlderTapes { set_aside: @set_aside }
  for at, entry in @tapes {
    invariant every number: DealNumber {
      list.tapes.any(tape => tape.number == number) == has_deal(@tapes[..at], number)
    }

    match json.try_decode<Mixtape>(entry.text()) {
      some(tape) if list.tapes.all(kept => kept.number != tape.number) => list.tapes.push(tape)
      else => list.set_aside.push(entry.text())
    }
  }

  list
}

spec fn has_deal(entries: [RawJson], number: DealNumber) -> Bool {
  any entry in entries { json.try_decode<Mixtape>(entry.text())?.number == number }
}

fn Unread.salvage_friends(self) -> OlderFriends {
  // Every tape that can be read is kept, whatever is beside it. The rest are set aside.
  claim every entry in @tapes {
    if json.try_decode<(Take, Label)>(entry.text()) is some((sent, _)) {
      result.tapes.has(sent)
    } else {
      result.set_aside.has(entry.text())
    }
  }

  claim every text in @set_aside { result.set_aside.has(text) }

  var list = OlderFriends { set_aside: @set_aside }
  for entry in @tapes {
    match json.try_decode<(Take, Label)>(entry.text()) {
      some((sent, label)) if not list.tapes.has(sent) => list.tapes[sent] = label
      else => list.set_aside.push(entry.text())
    }
  }

  list
}

pub fn OlderFriends.remove(edit self, gone: Take) {
  claim @tapes.keys() == (old @tapes).keys().filter(other => other != gone)
  claim every other: Take { other == gone or @tapes.get(other) == old @tapes.get(other) }
  claim @set_aside == old @set_aside

  @tapes.retain((sent, _) => sent != gone)
}

// How far along a tape is, to tell a filed one from the list's. No move or retake makes this less.
pub fn reach(tape: Mixtape) -> (Int, Bool, Int) {
  (tape.retakes, tape.moves.has(:flip), tape.moves.size)
}
