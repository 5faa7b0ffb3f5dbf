// The tapes that friends have sent. They're saved apart from the player's own, where a tab that's
// running a release from before them can't erase them.
import json
import storage
import ./drawer { drawer, put_away }
import ./inbox { FriendTape, Inbox, Ledger, Note, Sealed }
import ./label { Label }
import ./player_name
import ./saving/older { OlderFriends, read_friends }
import ./search { Index }
import ./session
import ./shelving
import ./takes { Take }

const inbox_key = "friends"

// Earlier releases saved all friends' tapes in this one list. Now each change is a note of its own.
live older = storage.slot(inbox_key, OlderFriends(), from_text: read_friends, shows_notice: false)
live notes = drawer<Note>("friend/")

// The keys of both begin with this.
live other_tabs = storage.watch("friend", on.outside_change: catch_up())

var ledger = Ledger(@older.value, @notes.all)
live collection = @ledger.inbox()

pub live sealed = sealed_here()
pub live unsealed = unsealed_here()
pub live counts = @collection.counts()

pub live has_damaged_tapes =
  @older.is_unreadable or @notes.has_unreadable or not @older.value.set_aside.is_empty()

pub live has_unsaved = not @ledger.to_save().is_empty()

// These take no inbox and no game, since a view could pass them a flipped copy of its own tape.
fn sealed_here() -> List<Sealed> { @collection.sealed(session.number) }

fn unsealed_here() -> List<FriendTape> { @collection.unsealed(session.number, session.current) }

pub fn search_index() -> Index { Index(shelving.tapes(), @collection) }

pub fn receive(sent: Take, label: Label) {
  own = takes.signed(session.mixtape, player_name.shown)
  change(sent, tapes => tapes.receive(sent, label, own))
}

pub fn remove(gone: Take) {
  change(gone, tapes => tapes.remove(gone))

  // If there's no room even to note a removal, there is for a shorter list.
  if @older.value.tapes.has(gone) and @ledger.to_save().any(note => note.sent == gone) {
    var shorter = copy @older.value
    shorter.remove(gone)
    if Storage.set(:local, inbox_key, json.encode(shorter)) {
      save_again()
      player_name.save_again()
    }
  }
}

// Saves what couldn't be saved before, if there's room by now.
pub fn save_again() {
  if not @ledger.to_save().is_empty() {
    catch_up()
    save_notes()
  }
}

fn catch_up() {
  @older.read_again()
  @notes.read_again()
  @ledger.catch_up(@older.value, @notes.all)
}

// Changes one tape, and saves it along with any that couldn't be saved before.
fn change(sent: Take, make_change: pure fn(edit Inbox)) {
  // A tab can miss a save, as when it's frozen.
  catch_up()
  var tapes = copy @collection
  make_change(edit tapes)
  @ledger.hold(sent, tapes, Clock.now().ms())
  save_notes()
}

fn save_notes() {
  for note in @ledger.to_save() {
    if note.is_removal() and not @older.value.tapes.has(note.sent) {
      @notes.remove(note)
    } else {
      @notes.put(note)
    }
  }

  if @older.is_unreadable { put_away(inbox_key) }
  @ledger.catch_up(@older.value, @notes.all)
}
