// Plays the songs, through Web Audio.
import browser
import storage
import ./music { Note }
import ./songs { Mood, Song }

const loudness = 0.11

// The switch isn't the player's work, so nothing is said if it can't be saved.
live setting = storage.slot("sound", true, shows_notice: false)

pub live is_on = @setting.value

// A browser allows sound only after a click or a key press, so this is made for the first note.
var audio: AudioContext? = none

pub fn toggle() { @setting.set(not @is_on) }

fn speaker() -> AudioContext? {
  if not @is_on or not window.supports("AudioContext") { return none }
  if @audio is none { @audio = AudioContext() }
  @audio
}

pub fn play_song(song: Song) {
  context = speaker() else return
  for note in music.tune(song) { play_note(context, note, song.mood) }
}

fn play_note(context: AudioContext, note: Note, mood: Mood) {
  tone = OscillatorNode(context, frequency: note.frequency())
  tone.type = match mood {
    :blue | :dreamy => :triangle
    :sunny => :square
    :fierce => :sawtooth
  }

  // The brighter waves sound louder at the same height.
  volume = note.volume * if mood is :sunny | :fierce { 0.5 } else { 1.0 }
  ring(context, tone, context.current_time + note.start, note.length, volume)
}

// The whine of tape being wound back.
pub fn play_rewind() {
  context = speaker() else return
  now = context.current_time
  tone = OscillatorNode(context, type: :triangle)
  for turn in 0..4 {
    tone.frequency.set_value_at_time(500.0 + 120.0 * F64(turn), now + 0.15 * F64(turn))
    tone.frequency.linear_ramp_to_value_at_time(1400, now + 0.15 * F64(turn) + 0.14)
  }

  ring(context, tone, now, 0.9, 0.7)
}

// Sounds a tone that dies away, with its top cut off as an old tape's would be.
fn ring(context: AudioContext, tone: OscillatorNode, start: F64, length: F64, volume: F64) {
  muffler = BiquadFilterNode(context, frequency: 1800)
  envelope = GainNode(context, gain: 0)
  envelope.gain.set_value_at_time(0, start)
  envelope.gain.linear_ramp_to_value_at_time(loudness * volume, start + 0.012)
  envelope.gain.exponential_ramp_to_value_at_time(0.002, start + length)
  tone.connect(muffler)
  muffler.connect(envelope)
  envelope.connect(context.destination)
  tone.start(start)
  tone.stop(start + length)
}
