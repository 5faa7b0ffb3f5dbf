// The player's name, and the tapes that friends have sent. They're saved apart from the player's
// own, where a tab that's running a release from before them can't erase them.
import storage

live saved_name = storage.slot("name", Text(""))

pub live own_name = @saved_name.value

pub fn rename(name: Str) { @saved_name.set(name) }
