// How much room words take. The viewer chooses the font, so this is a generous estimate.
import unicode

// In hundredths of the font's size.
fn letter_width(letter: Str) -> Int {
  if unicode.display_width(letter) > 1 { return 125 }  // emoji, and East Asian writing
  if letter.char_list().any(it => unicode.is_upper(it)) { return 100 }
  match letter {
    "%" | "&" | "@" | "—" | "…" => 100
    "m" | "w" => 90
    " " => 30
    else => 60
  }
}

pub fn width(words: Str, font_size: F64) -> F64 {
  font_size * F64(unicode.graphemes(words).map(it => letter_width(it)).sum()) / 100.0
}

// The font size, up to `largest`, at which the words fit in `room` pixels.
pub fn size_to_fit(words: Str, room: F64, largest: F64) -> F64 {
  if width(words, largest) <= room { return largest }
  (10.0 * room / width(words, 1.0)).floor() / 10.0
}
