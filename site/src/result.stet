// The end of a game: its sleeve, its score, and the fields that label it.
import ./dj
import ./label { Cover, Label, longest_line }
import ./score { Outcome }
import ./session
import ./sleeve { Sleeve }
import ./tally { Tally }

pub view Result(outcome: Outcome) {
  live dj_points = session.dj_outcome.points()
  live award = dj.award(outcome.points(), @dj_points)

  <div class="result">
    <div class="case"><Sleeve mixtape={session.mixtape} outcome={outcome} award={@award}/></div>
    <div class="notes">
      <div tabindex="-1" autofocus>
        <h2 style.color={@award.color}>"{@award.label} tape: {outcome.points()}"</h2>
        <p id="verdict">
          "{outcome.a.points()} on side A and {outcome.b.points()} on side B. {verdict(outcome.points(), @dj_points)}"
        </p>
      </div>
      <LabelFields/>
    </div>
  </div>
  <Tally outcome={outcome} dj_outcome={session.dj_outcome}/>
}

fn verdict(points: Int, dj_points: Int) -> Text {
  if points == dj_points { return "You tied with the DJ." }
  if points < dj_points { return "The DJ's {dj_points} wins by {dj_points - points}." }
  "You beat the DJ's {dj_points} by {points - dj_points}."
}

view LabelFields() {
  live written = session.mixtape.label

  <label>
    "Title"
    <input
      maxlength={longest_line}
      autocomplete="off"
      placeholder={session.mixtape.suggested_title()}
      value={@written.title}
      on.input={session.relabel(Label { ..@written, title: value })}
    />
  </label>
  <label>
    "Made for"
    <input
      maxlength={longest_line}
      autocomplete="off"
      placeholder="Someone special"
      value={@written.recipient}
      on.input={session.relabel(Label { ..@written, recipient: value })}
    />
  </label>
  <div class="segmented" role="group" aria-label="Cover">
    for cover in Cover.all {
      <button
        aria-pressed={cover == @written.cover}
        on.click={session.relabel(Label { ..@written, cover })}
      >
        {cover.label}
      </button>
    }
  </div>
}
