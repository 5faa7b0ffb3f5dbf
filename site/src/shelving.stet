// Which deals are on the shelf, from the bottom up.
import ./friends
import ./label { Label }
import ./library { Mixtape }
import ./session

// The deals that are still to be begun come last, and so go on top.
pub fn tapes() -> List<Mixtape> {
  begun = Set.of(session.all_tapes.map(tape => tape.number))
  waiting = friends.counts.keys().filter(number => not begun.has(number))
  session.all_tapes + waiting.map(number => Mixtape(number, [], Label {}, 0))
}
