// The player's name, and the tapes that friends have sent. They're saved apart from the player's
// own, where a tab that's running a release from before them can't erase them.
import router
import storage
import widgets/toasts
import ./inbox { FriendTape, Inbox, Sealed }
import ./label { Label }
import ./link
import ./session
import ./takes { Take }

live saved_name = storage.slot("name", Text(""))
live saved = storage.slot("friends", Inbox(), from_text: inbox.read)
live collection = @saved.value

pub live own_name = @saved_name.value
pub live sealed = sealed_here()
pub live unsealed = unsealed_here()
pub live counts = @collection.counts()
pub live has_damaged_tapes = @saved.is_unreadable or not @collection.set_aside.is_empty()

pub fn rename(name: Str) { @saved_name.set(name) }

// These take no inbox and no game, since a view could pass them a flipped copy of its own tape.
fn sealed_here() -> List<Sealed> { @collection.sealed(session.number) }

fn unsealed_here() -> List<FriendTape> { @collection.unsealed(session.number, session.current) }

// The address is cleared in place, so that neither a reload nor Back opens the link again.
task open_link {
  restart on router.fragment()

  fragment = router.fragment()
  if not link.has_tape(fragment) { return }
  if session.linked_deal is some(deal) and link.read(deal, fragment) is some((sent, label)) {
    receive(sent, label)
  } else {
    instead = if session.linked_deal is none { " Here is today's deal." } else { "" }
    toasts.show(
      "The tape in that link is damaged, so it wasn't kept.{instead}",
      kind: :warning,
      duration: 0s,
    )
  }

  router.replace("?deal={session.number}")
}

fn receive(sent: Take, label: Label) {
  own = takes.signed(session.mixtape, @own_name)
  @saved.change(tapes => tapes.receive(sent, label, own))
}

pub fn remove(gone: Take) { @saved.change(tapes => tapes.remove(gone)) }
