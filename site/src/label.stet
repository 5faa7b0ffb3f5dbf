// What a player writes on a sleeve, and how it's made to fit.
import json { Json }
import unicode

// The most that either line's field takes.
pub const longest_line = 24

// A character is at most four bytes, so this cuts only what's too long for a field. It keeps a link
// short, and stops a made-up one from filling the browser's storage.
pub fn clipped(line: Str) -> Str { line.first_bytes(4 * longest_line) }

pub table Cover | label: Str {
  skyline       | "Skyline"
  sunburst      | "Sunburst"
  bubbles       | "Bubbles"
}

pub data Label { title: Text = "", recipient: Text = "", cover: Cover = :skyline }

pub Label is Json

// An edit names just one part, so that it can't undo what another tab has done to the others.
pub type LabelEdit = title(Text) | recipient(Text) | cover(Cover)

pub fn Label.edited(self, change: LabelEdit) -> Label {
  match change {
    :title(title) => Label { ..self, title }
    :recipient(recipient) => Label { ..self, recipient }
    :cover(cover) => Label { ..self, cover }
  }
}

// A control character, U+FFFE or U+FFFF can be pasted into a field, and would make a sleeve's SVG
// file unreadable.
pub fn tidy(line: Str) -> Text {
  var kept = ""
  for char in line.chars {
    kept.push_char(if char < ' ' or char is '\u{fffe}' | '\u{ffff}' { ' ' } else { char })
  }

  unicode.trim(kept)
}

// The font size at which a line of typewriter text fills no more than `width`. Each letter is 0.6
// of that size wide, and East Asian letters and emoji are up to twice that.
pub fn fitted_size(line: Str, width: F64, largest: F64) -> F64 {
  var cells = 0
  for char in line.chars {
    cells += if Int(char) < 0x1100 { 1 } else { 2 }
  }

  min(largest, width / (0.6 * F64(max(cells, 1))))
}

expect tidy(" a\u{1}b ") == "a b"
expect fitted_size("", 120.0, 30.0) == 30.0 and fitted_size("0123456789", 120.0, 30.0) == 20.0
expect fitted_size("夏の終わり", 120.0, 30.0) == 20.0

// The ranges are XML 1.0's, without its tab and line breaks, since a label is one line.
test "a tidy line has only characters that an SVG file can hold, and loses no other" {
  for code in 0..=0x10ffff {
    char = Char.of(code) else continue
    is_allowed = code is 0x20..=0xd7ff | 0xe000..=0xfffd | 0x10000..=0x10ffff
    expect tidy("a{char}b") == if is_allowed { "a{char}b" } else { "a b" }
  }
}
