// A ledger has one tab's tapes in three layers, each of which goes over the one before: the list
// that an earlier release saved, the tapes that have been filed since under keys of their own, and
// the changes that this tab couldn't save. keeper.stet joins a ledger to the browser.
//
// There's one for the player's own tapes and one for friends'. They differ in four rules:
//
// - Of a filed tape and the older list's, the player's further one stands, since a tab that's
//   running an earlier release may still be making it. A friend's is finished, so the filed one
//   does.
// - The player's tape gets its place as it's filed. A friend's gets the time that its link was
//   opened, so that one that has waited for room is still listed as it arrived.
// - Only a friend's tape can be removed, so its going counts as another tab's change. The player's
//   can only have been cleared or damaged, and unsaved changes to it are kept.
// - The player is told when their own changes give way to another tab's, since those are lost. A
//   friend's link can be opened again.
import json { Json }
import ../deck { DealNumber }
import ./drawer { Keyed }
import ./older { OlderLists }

// A tape is filed under "stem/…", and the older list's key begins with the stem too.
pub table Owner | stem: Str {
  player        | "tape"
  friends       | "friend"
}

// What saving one tape does to its key.
pub type Filing<Filed> = put(Filed) | remove(Filed)

pub trait Ledger: Copy + Owned {
  // What tells one tape from another.
  type Id: Equal + Copy + Owned
  type Tapes: Copy + Owned
  type Filed: Keyed + Json + Copy + Owned

  load(older: OlderLists, filed: [Frozen<Self.Filed>]) -> Self uses nothing
  shown(self) -> Self.Tapes uses nothing

  // Takes one tape from a `changed` copy of what's shown, to be saved. `now` is in milliseconds.
  hold(edit self, id: Self.Id, changed: Self.Tapes, now: Int) uses nothing

  // The tapes that aren't as they're saved, in the order to save them.
  to_save(self) -> List<Self.Id> uses nothing

  // These two are for a tape that's to be saved. The second is called if the browser takes it.
  filing(self, id: Self.Id) -> Filing<Self.Filed> uses nothing
  mark_saved(edit self, id: Self.Id) uses nothing

  // Takes up what's saved now. Where another tab has saved a change to a tape that this one has
  // changed too, what's saved stands. Returns the deals for which the player is to be told so.
  catch_up(
    edit self,
    older: OlderLists,
    filed: [Frozen<Self.Filed>],
  ) -> List<DealNumber> uses nothing
}
