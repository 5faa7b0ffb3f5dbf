// Keeps a ledger in the browser's storage, and up to date with other tabs.
import storage
import widgets/toasts
import ../daily { deal_name }
import ./drawer { drawer }
import ./ledger { Ledger, Owner }
import ./older { OlderLists }
import ./older_storage

// `first_lists` is only to start from, since a parameter holds what was last drawn. Stet can't
// check the claims about what a link may reach if this takes a slot or a handler, or if its var's
// first value reads another file's.
pub helper keeper<L: Ledger>(owner: Owner, first_lists: OlderLists) {
  live filed = drawer<L.Filed>("{owner.stem}/")
  live other_tabs = storage.watch(owner.stem, on.outside_change: catch_up())

  var ledger = L.load(first_lists, @filed.all)

  pub live shown = @ledger.shown()
  pub live unsaved = @ledger.to_save()
  pub live has_damaged_tapes = @filed.has_unreadable or older_storage.is_damaged(owner)

  // Changes one tape, and saves it along with any that couldn't be saved before.
  pub fn change<R: Owned>(id: L.Id, make_change: pure fn(edit L.Tapes) -> R) -> R {
    // A tab can miss a save, as when it's frozen.
    catch_up()
    var tapes = copy @shown
    answer = make_change(edit tapes)
    @ledger.hold(id, tapes, Clock.now().ms())
    save()
    answer
  }

  // Saves what couldn't be saved before, if there's room by now.
  pub fn save_again() {
    if @unsaved.is_empty() { return }
    catch_up()
    save()
  }

  fn catch_up() {
    older_storage.read_again(owner)
    @filed.read_again()
    for deal in @ledger.catch_up(older_storage.lists, @filed.all) {
      toasts.show(
        "Another tab has saved a tape ({deal_name(deal)}), so your unsaved changes to it here were dropped.",
        kind: :warning,
        duration: 0s,
      )
    }
  }

  fn save() {
    for id in @ledger.to_save() {
      is_saved = match @ledger.filing(id) {
        :put(tape) => @filed.put(tape)
        :remove(tape) => @filed.remove(tape)
      }

      if is_saved { @ledger.mark_saved(id) }
    }

    if older_storage.is_unreadable(owner) {
      older_storage.put_away(owner)

      // A list that was damaged while the page was open has gone on being shown. The player's goes
      // now, and the friends' at the next catch-up. No rule calls for that difference.
      if owner == :player and @unsaved.is_empty() { catch_up() }
    }
  }
}
