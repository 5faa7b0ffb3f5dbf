// The word that this tab has work that it couldn't save.
import ./friends
import ./player_name
import ./session

live has_unsaved = session.has_unsaved or friends.has_unsaved or player_name.has_unsaved

// A save can begin to fail while the page is scrolled away from the notice.
task bring_into_sight {
  run while @has_unsaved

  Window.scroll_into_view("unsaved")
}

// It can't be dismissed, so it doesn't float. Each screen gives it room, beside its controls.
pub view UnsavedNotice() {
  if @has_unsaved {
    <p id="unsaved" class="alert warning" role="alert">
      "Your changes couldn't be saved on this device. They'll be lost if you leave or reload."
    </p>
  }
}
