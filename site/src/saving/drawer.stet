// Keeps many values in the browser's plain storage, each under a key of its own. So tabs that save
// different values at one instant can't write over each other. And each write is small, where a
// browser would put off writing a large text to the disk, and all that follows it.
import json { Json }

pub trait Keyed { key(self) -> Text uses nothing }

// The value is none if the text can't be read, or belongs under another key. It's frozen, so that
// handing years of tapes to a ledger copies none of them.
data Entry<T: Owned> { text: Text, value: Frozen<T>? }

pub helper drawer<T: Keyed + Json + Copy + Owned>(prefix: Str) {
  var entries = read(Map())

  pub live all = @entries.values().filter_map(entry => entry.value)
  pub live has_unreadable = @entries.any((_, entry) => entry.value is none)

  // Years of tapes are slow to decode, so that's done only for a text that isn't `known`.
  fn read(known: Map<Text, Entry<T>>) -> Map<Text, Entry<T>> {
    var found = Map<Text, Entry<T>>()
    for key in Storage.keys(:local).filter(key => key.starts_with(prefix)) {
      text = Storage.get(:local, key) else continue
      found[key] = match known.get(key) {
        some(entry) if entry.text == text => entry
        else => Entry { text, value: decode(key, text) }
      }
    }

    found
  }

  fn decode(key: Str, text: Str) -> Frozen<T>? {
    value = try json.try_decode<T>(text)
    if key == prefix + value.key() { Frozen.of(value) } else { none }
  }

  // The owner calls this when another tab may have saved.
  pub fn read_again() { @entries = read(@entries) }

  // These two give false if the browser refuses, and leave `all` as it was.
  pub fn put(value: T) -> Bool {
    (key, text) = (prefix + value.key(), json.encode(value))
    is_saved = set_aside(value.key()) and Storage.set(:local, key, text)
    if is_saved { @entries[key] = Entry { text, value: Frozen.of(value) } }
    is_saved
  }

  pub fn remove(value: T) -> Bool {
    key = prefix + value.key()
    is_saved = set_aside(value.key()) and Storage.set(:local, key, none)
    if is_saved { @entries.swap_remove(key) }
    is_saved
  }

  // Copies a damaged text out of harm's way, so that it can be mended. Gives false if it couldn't.
  fn set_aside(name: Str) -> Bool {
    damaged = copy (@entries.get(prefix + name) else return true)
    if damaged.value is not none { return true }

    var aside = "{prefix}unread/{name}"
    while @entries.get(aside) is some(other) and other.text != damaged.text { aside.add("+") }
    if not Storage.set(:local, aside, damaged.text) { return false }
    @entries[aside] = damaged
    true
  }
}
