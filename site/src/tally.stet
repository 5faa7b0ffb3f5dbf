// Both sides of a finished tape, with their runs.
import ./score { Outcome, Side }
import ./strip { PlayedStrip }
import ./well { Caption, Well }

pub view Tally(outcome: Outcome) {
  <Well aria-label="Both sides">
    for side in Side.all {
      <Caption side={side} points={outcome.side(side).points()}>{side.description}</Caption>
      <div class="ribbon"><PlayedStrip outcome={outcome} side={side}/></div>
    }
  </Well>
}
