// The second of music that stands for each song. Its mood picks the chord, its tempo the number of
// notes, and its title the tune.
import random
import ./songs { Mood, Song, bpm }

// `pitch` is in semitones, where 69 is the A at 440 Hz. The times are in seconds.
pub data Note { pitch: Int, start: F64, length: F64, volume: F64 }

pub fn Note.frequency(self) -> F64 { 440.0 * 2.0.pow(F64(@pitch - 69) / 12.0) }

// All four are in C major, so any song can follow any other. The first pitch is the bass.
fn chord(mood: Mood) -> List<Int> {
  match mood {
    :blue => [45, 57, 60, 64, 67, 69]
    :dreamy => [53, 65, 69, 72, 76, 79]
    :sunny => [48, 64, 67, 69, 72, 76]
    :fierce => [38, 50, 53, 55, 57, 62]
  }
}

// There are three notes to a beat, which makes a whole number of them at every tempo.
pub fn tune(song: Song) -> List<Note> {
  pitches = chord(song.mood)
  count = bpm(song.tempo) / 20
  gap = 1.0 / F64(count)

  var rng = random.new(song.title.bytes.sum(byte => Int(byte)))
  var notes: List<Note> = [Note { pitch: pitches[0], start: 0.0, length: 1.0, volume: 1.0 }]
  for step in 0..count {
    notes.push(Note {
      pitch: pitches[rng.between(1, pitches.size - 1)],
      start: gap * F64(step),
      length: gap * if song.mood == :dreamy { 3.5 } else { 1.6 },
      volume: if step % 3 == 0 { 0.9 } else { 0.55 },
    })
  }

  notes
}

test "a tune has a bass note, and then three notes to each beat of its second" {
  slow = tune(Song { title: "Low Tide", mood: :blue, tempo: 1 })
  fast = tune(Song { title: "Riot Diet", mood: :fierce, tempo: 6 })
  expect slow.size == 1 + 3 and fast.size == 1 + 8
  expect fast[8].start == 0.875 and slow[0].frequency() == 110.0
}
