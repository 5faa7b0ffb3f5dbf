// A line of cards, with brackets for its runs.
import icons { Icon }
import ./cards { Card, UnheardCard }
import ./game { CardId, SeenCard }
import ./runs { Run }
import ./score { Outcome, Scored, Side, hopes }

// The tape as it's being made: side A's runs above it, and side B's hopes below.
pub view OpenStrip(tape: [SeenCard], newest: CardId?, rewindable: CardId?) {
  live side_a = score.score(:a, tape.map(card => card.front))

  <div class="strip">
    <Brackets scored={@side_a} runs={@side_a.runs}/>
    <ol class="cards" aria-label="The tape">
      for card in tape key card.id {
        <li class.newest={card.id == newest} class.marked={card.id == rewindable}>
          <Card song={card.front} other_mood={card.back_mood}/>
          if card.id == rewindable {
            <span class="mark" role="img" aria-label="A pencil would pull this card back">
              <Icon name={icons.pencil}/>
            </span>
          }
        </li>
      }
    </ol>
    <ul class="brackets below" aria-label="Hopes for side B" style.--count={tape.size}>
      for run in hopes(tape) key run.start {
        <li
          class="hope"
          style.grid-column="{run.start + 1} / {run.end + 1}"
          style.--tint={cards.color(tape[run.start].back_mood)}
        >
          <span class="kind">"{tape[run.start].back_mood.label} "</span>
          <b>"+{run.points() * Side.b.multiplier}?"</b>
        </li>
      }
    </ul>
  </div>
}

// One side of a finished tape. While it's playing, `begun` is how many of its songs have.
pub view PlayedStrip(outcome: Outcome, side: Side, begun: Int? = none) {
  live scored = outcome.side(side)
  live heard = begun else @scored.songs.size

  <div class="strip played">
    <Brackets scored={@scored} runs={@scored.runs_within(@heard)}/>
    <ol class="cards" aria-label="Side {side.letter}">
      for at, song in @scored.songs key at {
        <li class.playing={begun == at + 1} class.waiting={side == :a and at >= @heard}>
          if side == :b and at >= @heard {
            <UnheardCard mood={song.mood}/>
          } else {
            <Card song={song} other_mood={outcome.behind(side, at).mood} is_hidden={false}/>
          }
        </li>
      }
    </ol>
  </div>
}

view Brackets(scored: Scored, runs: [Run]) {
  <ul
    class="brackets"
    aria-label="Runs on side {scored.side.letter}"
    style.--count={scored.songs.size}
  >
    for run in runs key (run.start, run.end, run.kind) {
      <li class="run" style.grid-column="{run.start + 1} / {run.end + 1}">
        <span class="kind">"{run.kind.label} "</span>
        <b>"+{scored.points_for(run)}"</b>
      </li>
    }
  </ul>
}
