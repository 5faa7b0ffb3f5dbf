// Where earlier releases saved their lists, and the only two writes that are still made to those.
import json
import storage
import ../takes { Take }
import ./ledger { Owner }
import ./older { OlderFriends, OlderLists, OlderTapes, read_friends, read_tapes }

const tapes_key = "tapes"
const friends_key = "friends"

live tapes_slot = storage.slot(tapes_key, OlderTapes(), from_text: read_tapes, shows_notice: false)

live friends_slot =
  storage.slot(friends_key, OlderFriends(), from_text: read_friends, shows_notice: false)

pub live lists = OlderLists { own: @tapes_slot.value, friends: @friends_slot.value }

internal fn read_again(owner: Owner) {
  if owner == :player { @tapes_slot.read_again() } else { @friends_slot.read_again() }
}

internal fn is_unreadable(owner: Owner) -> Bool {
  if owner == :player { @tapes_slot.is_unreadable } else { @friends_slot.is_unreadable }
}

internal fn is_damaged(owner: Owner) -> Bool {
  set_aside = if owner == :player { @lists.own.set_aside } else { @lists.friends.set_aside }
  is_unreadable(owner) or not set_aside.is_empty()
}

// Moves the text of a list that can't be read to where its slot would have put it, if there's room.
internal fn put_away(owner: Owner) {
  key = if owner == :player { tapes_key } else { friends_key }
  text = Storage.get(:local, key) else return
  if Storage.set(:local, "{key}.unread", text) { _ = Storage.set(:local, key, none) }
}

// Writes the list without this tape, which needs no room, though filing its removal does. Gives
// false if the list doesn't have the tape, or the browser refuses.
pub fn remove_friend(gone: Take) -> Bool {
  if not @lists.friends.tapes.has(gone) { return false }
  var shorter = copy @lists.friends
  shorter.remove(gone)
  Storage.set(:local, friends_key, json.encode(shorter))
}
