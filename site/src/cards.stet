// How a card looks.
import icons { Icon }
import ./songs { Mood, Song, Tempo, bpm }

pub table color(mood: Mood) -> Literal {
  :blue   => "#5aa2ee"
  :dreamy => "#c49af2"
  :sunny  => "#f7c948"
  :fierce => "#f4694f"
}

// Each mood has a shape as well as a color, for those who can't tell the colors apart.
fn symbol(mood: Mood) -> icons.Drawing {
  match mood {
    :blue => icons.droplet
    :dreamy => icons.moon
    :sunny => icons.sun
    :fierce => icons.zap
  }
}

pub view MoodIcon(mood: Mood, ...svg) {<Icon name={symbol(mood)} fill="currentColor" .../>}

pub fn describe(song: Song, other_mood: Mood) -> Text {
  "{song.title}, {song.mood.label}, {bpm(song.tempo)} BPM, with {other_mood.label} on its other face"
}

// One face of a card, with a tab that gives the mood of the other. The tab has that mood's range of
// tempos while the real one `is_hidden`.
pub view Card(song: Song, other_mood: Mood, is_hidden: Bool = true) {
  <span class="song-card" role="img" aria-label={describe(song, other_mood)}>
    <span class="face" style.--mood={color(song.mood)}>
      <span class="top">
        <MoodIcon mood={song.mood}/>
        <b class="bpm">"{bpm(song.tempo)}"</b>
      </span>
      <Meter tempo={song.tempo}/>
      <span class="title">{song.title}</span>
    </span>
    <span class="tab" style.--mood={color(other_mood)}>
      <MoodIcon mood={other_mood}/>
      if is_hidden {
        <span class="range">{other_mood.tempo_range()}</span>
      }
    </span>
  </span>
}

// A back that has been turned up, but whose song hasn't begun.
pub view UnheardCard(mood: Mood) {
  <span
    class="song-card unheard"
    role="img"
    aria-label="A {mood.label} song"
    style.--mood={color(mood)}
  >
    <MoodIcon mood={mood}/>
    <b>"?"</b>
  </span>
}

// Side by side, these make a bar chart of the tape's tempos.
view Meter(tempo: Tempo) {
  <svg class="meter" viewBox="0 0 60 59" preserveAspectRatio="none">
    for notch in 1..=6 {
      <rect class.lit={notch <= tempo} y={60 - 10 * notch} width="60" height="8" rx="1.5"/>
    }
  </svg>
}
