// The cards that the player can choose from, by a click or by dragging one to the tape.
import page
import extra/sortable/dragging
import ./cards { Card }
import ./game { CardId, End }
import ./session

var lifted: CardId? = none

// The end that the card being dragged would go to, if it were let go now.
pub var aimed: End? = none

// The whole left half of the board stands for the left end, and likewise the right.
fn end_under(pointer: dragging.Point) -> End? {
  board = try page.rect("#board")
  (x, y) = (pointer.x - board.x, pointer.y - board.y)
  if not (0.0 <= x <= board.width and 0.0 <= y <= board.height) { return none }
  if x < board.width / 2.0 { :left } else { :right }
}

live drag = dragging.drag<CardId>(
  on.lift: lift(value),
  on.follow: aim(),
  on.drop: drop(),
  on.cancel: let_go(),
)

fn lift(id: CardId) {
  @lifted = id
  session.pick(id)
}

fn aim() { @aimed = end_under(@drag.pointer) }

fn drop() {
  if @lifted is some(id) and @aimed is some(end) { session.add(id, end) }
  let_go()
}

fn let_go() {
  @drag.stop()
  (@lifted, @aimed) = (none, none)
}

task let_go_at_escape {
  run while @lifted is not none

  await Window.wait_for_key("Escape")
  let_go()
}

// A key or another tab may make a move in the middle of a drag.
task let_go_when_tape_changes {
  restart on session.number, session.tape

  let_go()
}

pub view Hand() {
  <div
    class="hand"
    role="group"
    aria-label="Your hand"
    on.touchmove={if @drag.is_lifted { event.prevent_default() }}
  >
    for card in session.hand key card.id {
      <button
        class="plain held"
        class.lifted={card.id == @lifted}
        aria-label={cards.describe(card.front, card.back_mood)}
        aria-pressed={card.id == session.chosen.id}
        on.click={session.pick(card.id)}
        on.pointerdown={@drag.begin(card.id, event.handle)}
      >
        <Card song={card.front} other_mood={card.back_mood}/>
      </button>
    }
    if session.hand.first_where(card => card.id == @lifted) is some(card) {
      <div class="carried" style.left="{@drag.pointer.x}px" style.top="{@drag.pointer.y}px">
        <Card song={card.front} other_mood={card.back_mood}/>
      </div>
    }
  </div>
}
