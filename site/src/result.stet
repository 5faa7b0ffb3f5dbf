// The end of a game: its sleeve, its score, and the fields that label it.
import icons { Icon }
import widgets/dialog
import widgets/toasts
import ./dj
import ./friends
import ./inbox { FriendTape }
import ./label { Cover, longest_line }
import ./library { most_retakes }
import ./player_name
import ./score { Outcome }
import ./session
import ./sharing
import ./sleeve { Sleeve }
import ./standings { Standings }
import ./takes { Take, whose_tape }
import ./tally { Tally }
import ./unsaved_notice { UnsavedNotice }

// It shows `theirs` if the player has chosen a friend, and otherwise their `own`.
pub view Result(own: Outcome, theirs: FriendTape?, on.listen, on.choose: Take?) {
  live mixtape = theirs?.mixtape else session.mixtape
  live outcome = theirs?.outcome else own
  live chosen = theirs?.id
  live sender = @chosen?.name
  live award = dj.award(@outcome.points(), session.dj_points)
  live retake = if @mixtape.take_name() is some(name) { " ({name})" } else { "" }

  <div class="result">
    <div class="case">
      <Sleeve mixtape={@mixtape} outcome={@outcome} award={@award} sender={@sender}/>
    </div>
    <div class="notes">
      <div key={@chosen} tabindex="-1" autofocus>
        if @sender is some(name) { <p class="whose"><bdi>{name}</bdi>"'s tape"</p> }
        <h2 style.color={@award.color}>"{@award.label} tape: {@outcome.points()}{@retake}"</h2>
        <p id="verdict">
          "{@outcome.a.points()} on side A and {@outcome.b.points()} on side B. {verdict(@outcome.points(), session.dj_points, who: if theirs is none { "You" } else { "They" })}"
        </p>
      </div>
      <UnsavedNotice/>
      if theirs is some(tape) {
        <FriendActions tape={tape} on.listen={on.listen()} on.back={on.choose(none)}/>
      }
      if not friends.sealed.is_empty() {
        <Standings
          points={own.points()}
          chosen={@chosen}
          on.choose={
            on.choose(value)
            Window.scroll_into_view("sleeve")
          }
        />
      }
      if theirs is none {
        <LabelFields/>
        <Actions points={own.points()} on.listen={on.listen()}/>
      }
    </div>
  </div>
  if session.dj_outcome is some(dj_outcome) {
    <Tally key={@chosen} outcome={@outcome} whose={whose_tape(@sender)} dj_outcome={dj_outcome}/>
  }
}

fn verdict(points: Int, dj_points: Int, who: Str = "You") -> Text {
  if points == dj_points { return "{who} tied with the DJ." }
  if points < dj_points { return "The DJ's {dj_points} wins by {dj_points - points}." }
  "{who} beat the DJ's {dj_points} by {points - dj_points}."
}

view LabelFields() {
  live written = session.mixtape.label

  <label>
    "Title"
    <input
      maxlength={longest_line}
      autocomplete="off"
      placeholder={session.mixtape.suggested_title()}
      value={@written.title}
      on.input={session.relabel(:title(value))}
    />
  </label>
  <label>
    "Made for"
    <input
      maxlength={longest_line}
      autocomplete="off"
      placeholder="Someone special"
      value={@written.recipient}
      on.input={session.relabel(:recipient(value))}
    />
  </label>
  <div class="segmented" role="group" aria-label="Cover">
    for cover in Cover.all {
      <button aria-pressed={cover == @written.cover} on.click={session.relabel(:cover(cover))}>
        {cover.label}
      </button>
    }
  </div>
  <label>
    "Your name"
    <input
      maxlength={longest_line}
      autocomplete="nickname"
      placeholder="A friend"
      value={player_name.shown}
      on.input={player_name.rename(value)}
    />
  </label>
}

view Actions(points: Int, on.listen) {
  <div class="actions">
    <button on.click={sharing.download_sleeve(session.mixtape.title())}>
      <Icon name={icons.download}/>"Save the sleeve"
    </button>
    <button on.click={sharing.copy_challenge(session.mixtape, points)}>
      <Icon name={icons.link}/>"Challenge a friend"
    </button>
    <button on.click={on.listen()}><Icon name={icons.play}/>"Listen again"</button>
    <button disabled={session.mixtape.retakes == most_retakes} on.click={ask_to_record_over()}>
      <Icon name={icons.rotate_ccw}/>"Record over it"
    </button>
    <button class="primary" on.click={session.open_random()}>"Make another tape"</button>
  </div>
}

view FriendActions(tape: FriendTape, on.listen, on.back) {
  <div class="actions">
    <button on.click={on.listen()}><Icon name={icons.play}/>"Listen"</button>
    <button on.click={sharing.download_sleeve(tape.mixtape.title())}>
      <Icon name={icons.download}/>"Save the sleeve"
    </button>
    <button on.click={on.back()}><Icon name={icons.arrow_left}/>"Back to mine"</button>
    <button on.click={ask_to_remove(tape.id)}><Icon name={icons.trash_2}/>"Remove it"</button>
  </div>
}

action ask_to_remove(shown: Take) {
  skip if running

  is_sure = await dialog.confirm(
    "Remove {whose_tape(shown.name)}?",
    detail: "Its link would bring it back.",
    accept: "Remove",
    decline: "Keep it",
    is_destructive: true,
  )
  if is_sure { friends.remove(shown) }
}

action ask_to_record_over() {
  skip if running

  shown = session.mixtape
  is_sure = await dialog.confirm(
    "Record over this tape?",
    detail: "You'll get the same cards, and lose this running order. The new sleeve will say which take it is.",
    accept: "Record over",
    decline: "Keep it",
    is_destructive: true,
  )
  if is_sure and not session.record_over(shown) {
    toasts.show("That tape has changed in another tab, so it was kept.", kind: :warning)
  }
}
