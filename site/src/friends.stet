// The player's name, and the tapes that friends have sent. They're saved apart from the player's
// own, where a tab that's running a release from before them can't erase them.
import json
import router
import storage
import ./deck { DealNumber }
import ./drawer { drawer, put_away }
import ./inbox { FriendTape, Inbox, Ledger, Note, Sealed }
import ./label { Label }
import ./library { Mixtape }
import ./link
import ./search { Index }
import ./session
import ./takes { Take }

const inbox_key = "friends"
const name_key = "name"

// This slot is only read, since one that had failed to save would stop following other tabs.
live saved_name = storage.slot(name_key, Text(""))
var unsaved_name: Text? = none

// Earlier releases saved all friends' tapes in this one list. Now each change is a note of its own.
live older = storage.slot(inbox_key, Inbox(), from_text: inbox.read, shows_notice: false)
live notes = drawer<Note>("friend/")

// The keys of both begin with this.
live other_tabs = storage.watch("friend", on.outside_change: catch_up())

var ledger = Ledger(@older.value, @notes.all)
live collection = @ledger.inbox()

pub var links_opened = 0

// What's said of the last link if its tape was damaged, for as long as its deal stays open.
pub var warning: (DealNumber, Text)? = none

pub live own_name = @unsaved_name else @saved_name.value
pub live sealed = sealed_here()
pub live unsealed = unsealed_here()
pub live counts = @collection.counts()

pub live has_damaged_tapes =
  @older.is_unreadable or @notes.has_unreadable or not @collection.set_aside.is_empty()

pub live has_unsaved = @own_name != @saved_name.value or not @ledger.to_save().is_empty()

pub fn rename(name: Text) {
  is_saved = Storage.set(:local, name_key, json.encode(name))
  @saved_name.read_again()
  @unsaved_name = if is_saved { none } else { name }
}

// The saved name may be typed again, or another tab may save this one.
task follow_saved_name {
  run while @unsaved_name == @saved_name.value

  @unsaved_name = none
}

// The deals that are still to be begun come last, and so go on top.
pub fn shelved() -> List<Mixtape> {
  begun = Set.of(session.all_tapes.map(tape => tape.number))
  waiting = @counts.keys().filter(number => not begun.has(number))
  session.all_tapes + waiting.map(number => Mixtape(number, [], Label {}, 0))
}

// These take no inbox and no game, since a view could pass them a flipped copy of its own tape.
fn sealed_here() -> List<Sealed> { @collection.sealed(session.number) }

fn unsealed_here() -> List<FriendTape> { @collection.unsealed(session.number, session.current) }

pub fn search_index() -> Index { Index(shelved(), @collection) }

// The address is cleared in place, so that neither a reload nor Back opens the link again.
task open_link {
  restart on router.fragment()

  // Whatever a link holds, it changes none of the player's tapes and takes away no friend's.
  claim never uses session.change
  claim never uses Inbox.remove

  fragment = router.fragment()
  if not link.has_tape(fragment) { return }
  if session.linked_deal is some(deal) and link.read(deal, fragment) is some((sent, label)) {
    receive(sent, label)
    @warning = none
  } else {
    instead = if session.linked_deal is none { " Here is today's deal." } else { "" }
    @warning = (session.number, "The tape in that link is damaged, so it wasn't kept.{instead}")
  }

  @links_opened += 1
  router.replace("?deal={session.number}")
}

task forget_warning {
  run while @warning is some((deal, _)) and deal != session.number

  @warning = none
}

fn receive(sent: Take, label: Label) {
  own = takes.signed(session.mixtape, @own_name)
  change(sent, tapes => tapes.receive(sent, label, own))
}

pub fn remove(gone: Take) {
  change(gone, tapes => tapes.remove(gone))

  // If there's no room even to note a removal, there is for a shorter list.
  if @older.value.has(gone) and @ledger.to_save().any(note => note.sent == gone) {
    var shorter = copy @older.value
    shorter.remove(gone)
    if Storage.set(:local, inbox_key, json.encode(shorter)) { save_again() }
  }
}

// Saves what couldn't be saved before, if there's room by now.
pub fn save_again() {
  if not @ledger.to_save().is_empty() {
    catch_up()
    save_notes()
  }

  if @unsaved_name is not none { rename(@own_name) }
}

fn catch_up() {
  @older.read_again()
  @notes.read_again()
  @ledger.catch_up(@older.value, @notes.all)
}

// Changes one tape, and saves it along with any that couldn't be saved before.
fn change(sent: Take, make_change: pure fn(edit Inbox)) {
  // A tab can miss a save, as when it's frozen.
  catch_up()
  var tapes = copy @collection
  make_change(edit tapes)
  @ledger.hold(sent, tapes, Clock.now().ms())
  save_notes()
}

fn save_notes() {
  for note in @ledger.to_save() {
    if note.is_removal() and not @older.value.has(note.sent) {
      @notes.remove(note)
    } else {
      @notes.put(note)
    }
  }

  if @older.is_unreadable { put_away(inbox_key) }
  @ledger.catch_up(@older.value, @notes.all)
}
