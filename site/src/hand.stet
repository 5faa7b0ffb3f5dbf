// The cards that the player can choose from.
import ./cards { Card }
import ./session

pub view Hand() {
  <div class="hand" role="group" aria-label="Your hand">
    for card in session.hand key card.id {
      <button
        class="plain held"
        aria-label={cards.describe(card.front, card.back_mood)}
        aria-pressed={card.id == session.chosen.id}
        on.click={session.pick(card.id)}
      >
        <Card song={card.front} other_mood={card.back_mood}/>
      </button>
    }
  </div>
}
