// The player's name, and the tapes that friends have sent. They're saved apart from the player's
// own, where a tab that's running a release from before them can't erase them.
import json
import router
import storage
import ./deck { DealNumber }
import ./inbox { FriendTape, Inbox, Sealed }
import ./label { Label }
import ./library { Mixtape }
import ./link
import ./search { Index }
import ./session
import ./takes { Take }

const inbox_key = "friends"
const name_key = "name"

// The tapes that a tab shows and couldn't save, and those that were saved when it last looked.
data Unsaved { shown: Inbox, saved: Inbox }

// This slot is only read, since one that had failed to save would stop following other tabs.
live saved_name = storage.slot(name_key, Text(""))
var unsaved_name: Text? = none

live saved = storage.slot(inbox_key, Inbox(), from_text: inbox.read, shows_notice: false)

// From a failed save until the next that works, the slot ignores other tabs, and this follows them.
var unsaved: Unsaved? = none
var text_last_read: Text? = none
live other_tabs = storage.watch(inbox_key, on.outside_change: catch_up())
live collection = @unsaved?.shown else @saved.value

pub var links_opened = 0

// What's said of the last link if its tape was damaged, for as long as its deal stays open.
pub var warning: (DealNumber, Text)? = none

pub live own_name = @unsaved_name else @saved_name.value
pub live sealed = sealed_here()
pub live unsealed = unsealed_here()
pub live counts = @collection.counts()
pub live has_damaged_tapes = @saved.is_unreadable or not @collection.set_aside.is_empty()

pub live has_unsaved =
  @own_name != @saved_name.value or (@unsaved is some(held) and held.shown != held.saved)

pub fn rename(name: Text) {
  is_saved = Storage.set(:local, name_key, json.encode(name))
  @saved_name.read_again()
  @unsaved_name = if is_saved { none } else { name }
}

// The saved name may be typed again, or another tab may save this one.
task follow_saved_name {
  run while @unsaved_name == @saved_name.value

  @unsaved_name = none
}

// The deals that are still to be begun come last, and so go on top.
pub fn shelved() -> List<Mixtape> {
  begun = Set.of(session.all_tapes.map(tape => tape.number))
  waiting = @counts.keys().filter(number => not begun.has(number))
  session.all_tapes + waiting.map(number => Mixtape(number, [], Label {}, 0))
}

// These take no inbox and no game, since a view could pass them a flipped copy of its own tape.
fn sealed_here() -> List<Sealed> { @collection.sealed(session.number) }

fn unsealed_here() -> List<FriendTape> { @collection.unsealed(session.number, session.current) }

pub fn search_index() -> Index { Index(shelved(), @collection) }

// The address is cleared in place, so that neither a reload nor Back opens the link again.
task open_link {
  restart on router.fragment()

  // Whatever a link holds, it changes none of the player's tapes and takes away no friend's.
  claim never uses session.change
  claim never uses Inbox.remove

  fragment = router.fragment()
  if not link.has_tape(fragment) { return }
  if session.linked_deal is some(deal) and link.read(deal, fragment) is some((sent, label)) {
    receive(sent, label)
    @warning = none
  } else {
    instead = if session.linked_deal is none { " Here is today's deal." } else { "" }
    @warning = (session.number, "The tape in that link is damaged, so it wasn't kept.{instead}")
  }

  @links_opened += 1
  router.replace("?deal={session.number}")
}

task forget_warning {
  run while @warning is some((deal, _)) and deal != session.number

  @warning = none
}

fn receive(sent: Take, label: Label) {
  own = takes.signed(session.mixtape, @own_name)

  // A link with nothing new isn't saved, since with no room that would be reported as a loss.
  if @unsaved is none {
    @saved.read_again()
    if not @saved.value.would_change(sent, label, own) { return }
  }

  change(tapes => tapes.receive(sent, label, own))
}

pub fn remove(gone: Take) { change(tapes => tapes.remove(gone)) }

// Saves what couldn't be saved before, if there's room by now.
pub fn save_again() {
  if @unsaved is not none {
    change(_ => {})
  }

  if @unsaved_name is not none { rename(@own_name) }
}

// Text that can't be read has no tapes to keep, and the slot sets it aside as it saves.
fn read_storage() -> Inbox {
  @text_last_read = Storage.get(:local, inbox_key)
  text = @text_last_read else return Inbox()
  inbox.read(text) else Inbox()
}

fn catch_up() {
  if edit @unsaved is some(unsaved) and Storage.get(:local, inbox_key) != @text_last_read {
    now = read_storage()
    unsaved.shown.catch_up(unsaved.saved, now)
    unsaved.saved = now
  }
}

// Saves a change, along with any that couldn't be saved before.
fn change(make_change: pure fn(edit Inbox)) {
  // A tab can miss a save, as when it's frozen.
  catch_up()
  if edit @unsaved is some(unsaved) { make_change(edit unsaved.shown) }
  if @unsaved is some(unsaved) {
    // The slot's `change` would go on failing if another tab has saved since the failure.
    @saved.set(unsaved.shown)
  } else {
    @saved.change(make_change)
  }

  if not @saved.has_failed {
    @unsaved = none
  } else if @unsaved is none {
    @unsaved = Unsaved { shown: @saved.value, saved: read_storage() }
  }
}
