// Every deal that the player has begun, or has a friend's tape of, as a stack of spines.
import icons { Icon }
import widgets/dialog
import ./cards { color }
import ./daily { deal_name }
import ./dj
import ./friends
import ./library { Mixtape }
import ./runs { side_length }
import ./search
import ./session
import ./shelving

pub view Shelf(on.close) {
  var typed = ""

  live tapes = shelving.tapes()
  live is_searching = not search.is_blank(@typed)

  // This isn't worked out until something is typed, so the shelf opens as fast without it.
  live index = friends.search_index()
  live listed = if @is_searching { @index.matching(@tapes, @typed) } else { @tapes }

  <dialog.Sheet side={:right} aria-label="Your shelf" on.close={on.close()}>
    <div class="dialog-title">
      <h2>"Your shelf"</h2>
      <button class="ghost icon" aria-label="Close" on.click={on.close()}>
        <Icon name={icons.x}/>
      </button>
    </div>
    if not @tapes.is_empty() {
      <div class="find" role="search">
        <label>
          "Find a tape"
          <input
            inputmode="search"
            autocomplete="off"
            spellcheck="false"
            placeholder="Title, song or name"
            value={edit @typed}
          />
        </label>
        <div role="status">
          if @is_searching {
            <p id="found">{search.summary(@listed.size, @tapes.size)}</p>
          }
        </div>
      </div>
    }
    if session.has_damaged_tapes or friends.has_damaged_tapes {
      <p class="alert warning">
        "Something that was saved here is damaged, and has been set aside."
      </p>
    }
    if @tapes.is_empty() {
      <p class="empty">"Nothing here yet. A tape is kept from its first card on."</p>
    }
    <ul>
      for mixtape in @listed.reversed() row_height 72 {
        <li>
          <Spine
            mixtape={mixtape}
            on.click={
              session.open(mixtape.number)
              on.close()
            }
          />
        </li>
      }
    </ul>
  </dialog.Sheet>
}

view Spine(mixtape: Mixtape, ...button) {
  live game = mixtape.game()

  <button class="plain spine" aria-current={mixtape.number == session.number} ...>
    <svg viewBox="0 0 48 30" aria-hidden="true">
      for at, song in @game.side_a() key at {
        <rect
          x={4 * at}
          y={30 - 5 * song.tempo}
          width="3.2"
          height={5 * song.tempo}
          fill={color(song.mood)}
        />
      }
    </svg>
    <span class="words">
      <b>{mixtape.title()}</b>
      <small>{mixtape.with_take(deal_name(mixtape.number), " · ")}</small>
      if friends.counts.get(mixtape.number) is some(count) {
        <small class="from-friends">
          if count == 1 { "1 from a friend" } else { "{count} from friends" }
        </small>
      }
    </span>
    if session.outcome_of(mixtape.number) is some(outcome) {
      award = dj.award(outcome.points(), dj.score_to_beat(mixtape.number))
      <span class="standing" style.background={award.color}>
        <b>{outcome.points()}</b>" {award.label}"
      </span>
    } else {
      <span class="standing"><b>{@game.line.size}</b>" of {side_length}"</span>
    }
  </button>
}
