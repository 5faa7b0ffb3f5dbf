// The tapes that friends have sent. They're saved apart from the player's own, where a tab that's
// running a release from before them can't erase them.
import ./inbox { FriendTape, Sealed }
import ./label { Label }
import ./player_name
import ./saving/friend_ledger { FriendLedger }
import ./saving/keeper { keeper }
import ./saving/older_storage
import ./search { Index }
import ./session
import ./shelving
import ./takes { Take }

live saves = keeper<FriendLedger>(:friends, older_storage.lists)

pub live sealed = sealed_here()
pub live unsealed = unsealed_here()
pub live counts = @saves.shown.counts()
pub live has_damaged_tapes = @saves.has_damaged_tapes
pub live has_unsaved = not @saves.unsaved.is_empty()

// These take no inbox and no game, since a view could pass them a flipped copy of its own tape.
fn sealed_here() -> List<Sealed> { @saves.shown.sealed(session.number) }

fn unsealed_here() -> List<FriendTape> { @saves.shown.unsealed(session.number, session.current) }

pub fn search_index() -> Index { Index(shelving.tapes(), @saves.shown) }

pub fn receive(sent: Take, label: Label) {
  own = takes.signed(session.mixtape, player_name.shown)
  @saves.change(sent, tapes => tapes.receive(sent, label, own))
}

pub fn remove(gone: Take) {
  @saves.change(gone, tapes => tapes.remove(gone))
  if @saves.unsaved.has(gone) and older_storage.remove_friend(gone) { save_again() }
}

// Saves the friends' tapes and the name that couldn't be saved before, if there's room by now.
pub fn save_again() {
  @saves.save_again()
  player_name.save_again()
}
