// The tape while it's being made, with a place for the next card at each end.
import icons { Icon }
import ./cards { Card }
import ./game { End }
import ./hand
import ./runs { side_length }
import ./score { front_points, gain, hope_gain }
import ./session
import ./strip { OpenStrip }
import ./well { Caption, Well }

pub view Board() {
  <Well id="board" aria-label="Your tape">
    <Caption side={:a} points={front_points(session.tape)}>
      "The fronts play left to right" <Icon name={icons.arrow_right}/>
    </Caption>
    <div class="ribbon line">
      if not session.current.is_full() { <Slot end={:left}/> }
      if session.tape.is_empty() {
        <p class="first-hint">
          "Make a mixtape of {side_length} cards. Pick one below, and add it to either end."
        </p>
      } else {
        <OpenStrip
          tape={session.tape}
          newest={session.current.newest()}
          rewindable={session.current.rewindable()}
        />
      }
      if not session.current.is_full() { <Slot end={:right}/> }
    </div>
    <Caption side={:b} class="for-b">
      <Icon name={icons.arrow_left}/>"Tabs show the backs, which play in reverse for double"
    </Caption>
  </Well>
}

// The second click of a double click is ignored, or it would add a card that nobody chose.
view Slot(end: End) {
  live card = session.chosen
  live points = gain(session.tape, @card, end)
  live hoped = hope_gain(session.tape, @card, end)

  <button
    class="plain slot {end.name}"
    class.scores={@points > 0 or @hoped > 0}
    class.aimed={hand.aimed == end}
    aria-label="Add to the {end.name} end"
    aria-describedby="gain-{end.name}"
    on.click={if event.click_count <= 1 { session.add(@card.id, end) }}
  >
    <span class="ghost-card"><Card song={@card.front} other_mood={@card.back_mood}/></span>
    <span class="offer">
      <span class="caps">"Add {end.name}"</span>
      <span class="gains" id="gain-{end.name}">
        <span class="gain"><small>"A "</small>"+{@points}"</span>
        if @hoped > 0 {
          <span class="hope-gain" style.color={cards.color(@card.back_mood)}>
            <small>"B "</small>"+{@hoped}?"
          </span>
        }
      </span>
    </span>
  </button>
}
