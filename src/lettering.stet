// How much room words take. The viewer chooses the font, so this is a generous estimate.
import unicode

// In hundredths of the font's size.
fn letter_width(letter: Str) -> Int {
  if unicode.display_width(letter) > 1 { return 125 }  // emoji, and East Asian writing
  if letter.char_list().any(it => unicode.is_upper(it)) { return 100 }
  match letter {
    "%" | "&" | "@" | "—" | "…" => 100
    "m" | "w" => 90
    " " => 30
    else => 60
  }
}

fn hundredths(words: Str) -> Int { unicode.graphemes(words).map(it => letter_width(it)).sum() }

pub fn width(words: Str, font_size: F64) -> F64 { font_size * F64(hundredths(words)) / 100.0 }

// The font size, up to `largest`, at which the words fit in `room` pixels.
pub fn size_to_fit(words: Str, room: F64, largest: F64) -> F64 {
  if width(words, largest) <= room { return largest }
  (10.0 * room / width(words, 1.0)).floor() / 10.0
}

// Breaks the words at the space that leaves the wider row narrowest. One word can't be broken.
pub fn halves(words: Str) -> List<Text>? {
  parts = words.words().list()
  var ends = List<Int>(), total = 0
  for part in parts {
    total += hundredths(part) + letter_width(" ")
    ends.push(total)
  }

  _ = ends.pop()
  at = 1 + try ends.find_min_by(end => max(end, total - end))
  [parts[..at].join(" "), parts[at..].join(" ")]
}

// Breaks the words into rows of at most `room` pixels, at a space wherever the row has one.
pub fn wrap(words: Str, room: F64, font_size: F64) -> List<Text> {
  var rows = List<Text>(), row = "", used = 0.0
  for letter in unicode.graphemes(words) {
    needed = F64(letter_width(letter)) * font_size / 100.0
    while used + needed > room and letter != " " and not row.is_empty() {
      (head, tail) = row.cut_last(' ')
      rows.push(head.trim_end())
      row = tail else ""
      used = width(row, font_size)
    }

    row.add(letter)
    used += needed
  }

  rows.push(row)
  rows
}

test "a row ends at a space, and only a word that's too long for a row is broken" {
  expect wrap("to be or not", 270.0, 100.0) == ["to be", "or", "not"]
  expect wrap("a   abcdefg h", 270.0, 100.0) == ["a", "abcd", "efg h"]
  expect wrap("山のお寺の", 270.0, 100.0) == ["山の", "お寺", "の"]
}
