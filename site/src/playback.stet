// Plays a finished tape: side A, the flip, and then side B, whose tempos show as each song begins.
import icons { Icon }
import ./cassette { Cassette }
import ./runs { side_length }
import ./score { Outcome, Side }
import ./songs { bpm }
import ./sound
import ./strip { PlayedStrip }
import ./unsaved_notice { UnsavedNotice }
import ./well { Caption, Well }

const song_time = 1s

// Half of this turns side A away, and the other half brings side B round.
const flip_time = 1200ms

pub view Playback(outcome: Outcome, label: Str, whose: Str, on.end) {
  var side = Side.a
  var begun = 0
  var is_turning_away = false

  live scored = outcome.side(@side)

  fn play_side() {
    for at in 0..side_length {
      @begun = at + 1
      sound.play_song(@scored.songs[at])
      await sleep(song_time)
    }
  }

  fn turn_over() {
    @is_turning_away = true
    await sleep(flip_time / 2)
    (@side, @begun, @is_turning_away) = (Side.b, 0, false)
    await sleep(flip_time / 2 + song_time / 2)
  }

  task play_through {
    await play_side()
    await turn_over()
    await play_side()
    await sleep(song_time)
    await on.end()
  }

  // The page may have been scrolled down to the button that began this, or to Skip.
  task bring_into_sight { Window.scroll_into_view("playing") }

  <Well id="playing" aria-label={whose}>
    <Caption side={@side} points={@scored.points_within(@begun)}>{@side.description}</Caption>
    <div class="ribbon stage">
      <div class="turning" class.away={@is_turning_away} class.arriving={@side == :b}>
        <PlayedStrip outcome={outcome} side={@side} begun={@begun}/>
      </div>
    </div>
  </Well>
  <UnsavedNotice/>
  <div class="player stage">
    <div class="turning" class.away={@is_turning_away} class.arriving={@side == :b}>
      <Cassette label={label} side={@side} wound={@begun}/>
    </div>
    <div class="display">
      if @scored.songs.get(@begun - 1) is some(song) {
        <p class="caps">"Side {@side.letter}, track {@begun}"</p>
        <h2>{song.title}</h2>
        <p>"{song.mood.label}, {bpm(song.tempo)} BPM"</p>
      } else {
        <p class="caps">"Side A scored {outcome.a.points()}"</p>
        <h2>"And now, side B"</h2>
        <p>"The last card plays first."</p>
      }
      <button autofocus on.click={on.end()}>
        <Icon name={icons.fast_forward}/>"Skip to the sleeve"
      </button>
    </div>
  </div>
}
