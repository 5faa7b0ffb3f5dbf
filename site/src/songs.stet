// Songs, with their moods and tempos.

// A tempo is one of six notches, which are 20 beats a minute apart.
pub type Tempo = Int where 1 <= it <= 6

pub fn bpm(tempo: Tempo) -> Int { 40 + 20 * tempo }

// Each mood has three of the tempos, so a mood is a hint at a tempo that can't be seen.
pub table Mood | label: Str | slowest: Tempo | fastest: Tempo {
  blue         | "Blue"     | 1              | 3
  dreamy       | "Dreamy"   | 2              | 4
  sunny        | "Sunny"    | 3              | 5
  fierce       | "Fierce"   | 4              | 6
}

pub fn Mood.tempo_range(self) -> Text { "{bpm(@slowest)}–{bpm(@fastest)}" }

pub data Song { title: Text, mood: Mood, tempo: Tempo }

pub fn Song.is_in_range(self) -> Bool { @mood.slowest <= @tempo <= @mood.fastest }
