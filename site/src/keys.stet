// Playing by the keyboard.
import widgets/shortcuts { Command }
import ./game { CardId, End }
import ./session

pub type Press = pick(CardId) | add(End) | rewind

var listener = shortcuts.Listener()

// A finished tape has no shortcuts, which leaves the arrow keys to its tabs.
live commands = if session.current.is_flipped { [] } else { moves + picks() }

pub const moves: List<Command<Press>> = [
  Command { id: :add(:left), label: "Add the card to the left end", keys: "left" },
  Command { id: :add(:right), label: "Add the card to the right end", keys: "right" },
  Command { id: :rewind, label: "Rewind", keys: "r" },
]

fn picks() -> List<Command<Press>> {
  List.filled_by(session.hand.size, at => {
    Command { id: Press.pick(session.hand[at].id), label: "Pick card {at + 1}", keys: "{at + 1}" }
  })
}

// Moves can't be taken back for free, so a key that's held down makes only one.
pub fn hear(event: KeyEvent) {
  if event.repeat and event.key == "Enter" { event.prevent_default() }
  press = @listener.press(event, @commands) else return
  if event.repeat { return }
  match press {
    :pick(id) => session.pick(id)
    :add(end) => session.add(session.chosen.id, end)
    :rewind => session.rewind()
  }
}
