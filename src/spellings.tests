// The ways in which a name may come to be written, for the other tests.
import random

// Unicode's White_Space and Default_Ignorable_Code_Point, as first and last code points.
const spaces: List<(u32, u32)> = [
  (0x9, 0xd),
  (0x20, 0x20),
  (0x85, 0x85),
  (0xa0, 0xa0),
  (0x1680, 0x1680),
  (0x2000, 0x200a),
  (0x2028, 0x2029),
  (0x202f, 0x202f),
  (0x205f, 0x205f),
  (0x3000, 0x3000),
]

const invisibles: List<(u32, u32)> = [
  (0xad, 0xad),
  (0x34f, 0x34f),
  (0x61c, 0x61c),
  (0x115f, 0x1160),
  (0x17b4, 0x17b5),
  (0x180b, 0x180f),
  (0x200b, 0x200f),
  (0x202a, 0x202e),
  (0x2060, 0x206f),
  (0x3164, 0x3164),
  (0xfe00, 0xfe0f),
  (0xfeff, 0xfeff),
  (0xffa0, 0xffa0),
  (0xfff0, 0xfff8),
  (0x1bca0, 0x1bca3),
  (0x1d173, 0x1d17a),
  (0xe0000, 0xe0fff),
]

// The last is how an older history has İ.
const forms_of_i: List<Text> = ["i", "I", "ı", "İ", "i\u{307}"]

fn draw_char(edit rng: random.Rng, ranges: [(u32, u32)]) -> Char {
  (first, last) = ranges[rng.below(ranges.size)]
  Char.of(u32(rng.between(first, last))) else panic("the ranges have no surrogates")
}

// Writes a name with any case, white space and invisible characters that leave it the same name.
pub fn disguise(edit rng: random.Rng, name: Str) -> Text {
  padded = if rng.chance(0.3) { " {name} " } else { Text(name) }
  var written = ""
  for letter in (if rng.chance(0.3) { padded.upper_ascii() } else { padded }).chars {
    for _ in 0..if letter == ' ' { rng.between(1, 3) } else { 1 } {
      if rng.chance(0.1) { written.push_char(draw_char(edit rng, invisibles)) }
      is_odd_space = letter == ' ' and rng.chance(0.5)
      if letter is 'i' | 'I' {
        written.add(forms_of_i[rng.below(forms_of_i.size)])
      } else {
        written.push_char(if is_odd_space { draw_char(edit rng, spaces) } else { letter })
      }
    }
  }

  if rng.chance(0.2) { written.push_char(draw_char(edit rng, invisibles)) }
  written
}
