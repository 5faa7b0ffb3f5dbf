// The name that the player signs their challenges with.
import json
import storage

const name_key = "name"

// This slot is only read, since one that had failed to save would stop following other tabs.
live saved_name = storage.slot(name_key, Text(""))
var unsaved_name: Text? = none

pub live shown = @unsaved_name else @saved_name.value
pub live has_unsaved = @shown != @saved_name.value

pub fn rename(name: Text) {
  is_saved = Storage.set(:local, name_key, json.encode(name))
  @saved_name.read_again()
  @unsaved_name = if is_saved { none } else { name }
}

// Saves a name that couldn't be saved before, if there's room by now.
pub fn save_again() {
  if @unsaved_name is not none { rename(@shown) }
}

// The saved name may be typed again, or another tab may save this one.
task follow_saved_name {
  run while @unsaved_name == @saved_name.value

  @unsaved_name = none
}
