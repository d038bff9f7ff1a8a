import random
import ./report
import ./samples { carlisle, ferry, odd_sheet, scene_of }

fn mistakes_in(text: Str) -> List<Text> {
  _ = read(text) catch e { return e.messages }
  []
}

test "reads every kind of line, and sorts the cues and the signs" {
  text = """
    # A comment
    title  The Ash Grove
    length 1:00

    seed -3
    top-speed 9
    count-in 30
    forest 0 to 20
    shore 20 to 45
    pause 0:20 to 0:22.4
    cue 0:30 40 far ship The  Mary Ellen | She's #1 | they said
      cue 0:10 15 near oak Oak
    line 0:40 |  Fare  thee | well
    line 0:05|Oh
    verse 0:30   The   last one
    verse 0:00 1
    sign 30 |  Ale  & | beds
    sign 0|Home
    """

  expect read(text) == Song {
    title: "The Ash Grove",
    length: 1500,
    seed: -3,
    top_speed: 9,
    count_in: 30,
    landmarks: [
      Landmark { name: "Oak", sight: :oak, layer: :near, frame: 250, paces: 15 },
      Landmark {
        name: "The Mary Ellen",
        lyric: "She's #1 | they said",
        sight: :ship,
        layer: :far,
        frame: 750,
        paces: 40,
      },
    ],
    lines: [Line { frame: 1000, words: "Fare  thee | well" }, Line { frame: 125, words: "Oh" }],
    verses: [Verse { frame: 750, name: "The last one" }, Verse { frame: 0, name: "1" }],
    signs: [Sign { paces: 0, words: "Home" }, Sign { paces: 30, words: "Ale  & | beds" }],
    pauses: [Pause { from: 500, to: 560 }],
    stretches: [
      Stretch { country: :forest, from: 0, to: 20 },
      Stretch { country: :shore, from: 20, to: 45 },
    ],
  }
}

test "accepts what a Windows editor saves" {
  expect read("\u{feff}length\t0:10\r\n\r\n") == Song { length: 250 }
}

table BadLine | line: Str                    | hint: Str {
  keyword     | "swamp 1 to 2"               | "and not \"swamp\""
  repeat      | "length 0:30"                | "the length was already given"
  seed        | "seed x"                     | "the seed has to be"
  no_speed    | "top-speed 0"                | "from 1 to 20"
  high_speed  | "top-speed 21"               | "from 1 to 20"
  long_count  | "count-in 31"                | "from 0 to 30"
  minus_count | "count-in -1"                | "from 0 to 30"
  part_count  | "count-in 1.5"               | "a whole number of seconds"
  bare_count  | "count-in"                   | "a whole number of seconds"
  no_name     | "cue 0:10 5 far oak | Words" | "expected cue TIME"
  time        | "cue 10 5 far oak A"         | "\"10\" isn't a time"
  negative    | "cue 0:10 -5 far oak A"      | "\"-5\" isn't a whole number"
  huge        | "cue 0:10 1000001 far oak A" | "up to 1000000"
  layer       | "cue 0:10 5 road oak A"      | "use near, middle or far"
  sight       | "cue 0:10 5 far yak A"       | "use oak, stones,"
  no_words    | "line 0:10 |  "              | "the line at 0:10.00 needs words"
  bare_line   | "line 0:10"                  | "the line at 0:10.00 needs words"
  no_bar      | "line 0:10 Oh"               | "expected line TIME | WORDS"
  line_time   | "line 10 | Oh"               | "\"10\" isn't a time"
  bare_verse  | "verse"                      | "expected verse TIME NAME"
  nameless    | "verse 0:10"                 | "the verse at 0:10.00 needs a name"
  verse_time  | "verse Two"                  | "\"Two\" isn't a time"
  time_name   | "verse 0:10 3:16"            | "\"3:16\" (0:10.00) has a name that reads as a time"
  blank_sign  | "sign 30 |"                  | "the sign at pace 30 needs words"
  bare_sign   | "sign 30"                    | "the sign at pace 30 needs words"
  sign_no_bar | "sign 30 Kendal"             | "expected sign PACES | WORDS"
  placeless   | "sign | Kendal"              | "expected sign PACES | WORDS"
  timed_sign  | "sign 0:30 | Kendal"         | "\"0:30\" isn't a whole number"
  minus_sign  | "sign -1 | Kendal"           | "\"-1\" isn't a whole number"
  huge_sign   | "sign 1000001 | Kendal"      | "up to 1000000"
  half_pause  | "pause 0:10"                 | "expected pause"
  no_pause    | "pause 0:10 to 0:10.01"      | "at least one frame"
  no_stretch  | "town 9 to 9"                | "has to end after it starts"
  overlap     | "town 0 to 11"               | "overlaps the forest from 10 to 20"
}

test "a bad line is reported by its number" {
  bad = each(BadLine.all)
  messages = mistakes_in("length 1:00\nforest 10 to 20\n{bad.line}")
  expect messages.size == 1
  expect messages[0].starts_with("line 3: ") and messages[0].contains(bad.hint)
}

test "an unknown keyword is answered with all the known ones" {
  expect mistakes_in("length 1:00\ntop_speed 3") == [
    "line 2: a line starts with title, length, seed, top-speed, count-in, cue, line, verse, sign, "
      + "pause, forest, town, shore or meadow, and not \"top_speed\"",
  ]
}

// Every picture and answer comes from the song, or else from the mistakes.
fn reading(text: Str) -> (Song?, List<Text>) {
  song = read(text) catch e { return (none, e.messages) }
  (song, [])
}

// A sheet with plain spaces and LF, which has comments and blank lines, and sometimes mistakes.
fn plain_sheet(edit rng: random.Rng) -> Text {
  var lines = [ferry, carlisle, odd_sheet(edit rng)][rng.below(3)].lines().map(it => "{it}")
  var extras: List<Text> = ["# Verse one", "  # Softly", "", "", " "]
  for _ in 0..rng.below(3) { extras.push(BadLine.all[rng.below(BadLine.all.size)].line) }
  for line in extras { lines.insert(rng.between(0, lines.size), line) }
  lines.join("\n")
}

test "a cue isn't lost in the comment before it, whichever ending that has" {
  text = "length 1:00\r\n# Verse one\rcue 0:10 20 near well Well | I drank\u{2028}"
    + "cue 0:20 40 middle mill Mill | I ate\u{b}line 0:25 | I slept\u{c}# Verse two\u{2029}"
    + "cue 0:30 60 far castle Keep\n# The end\u{85}pause 0:50 to 1:00\n"
  timetable = """
       time  pace  speed  what
    0:00.00   0.0    0.0  start
    0:10.00  20.0    2.0  Well (near well)
    0:20.00  40.0    2.0  Mill (middle mill)
    0:25.00  50.0    2.0  line: I slept
    0:30.00  60.0    2.0  Keep (far castle)
    0:50.00  99.4    0.0  pause until 1:00.00
    1:00.00  99.4    0.0  end
    The fastest cranking is 2.1 paces a second.

    """

  expect report.timetable(scene_of(text)) == timetable
}

test "a message's line number counts every kind of ending, and CR LF once" {
  messages =
    mistakes_in("length 1:00\r\n# Verse one\r# Softly\u{2028}cue 0:10 20 near windmill Mill\n")
  expect messages[0].starts_with("line 4: there's no picture of \"windmill\"")
}

const endings: List<Text> = ["\n", "\r\n", "\r", "\u{b}", "\u{c}", "\u{85}", "\u{2028}", "\u{2029}"]

test "a sheet reads the same with any mix of line endings, down to its line numbers" (seed: Int) {
  var rng = random.new(seed), typed = ""
  sheet = plain_sheet(edit rng)
  for line in sheet.lines() {
    typed.add(line)
    ending = endings[rng.below(endings.size)]

    // A bare LF after a CR would be the rest of that ending, and not one of its own.
    typed.add(if typed.ends_with("\r") and ending == "\n" { "\r\n" } else { ending })
  }

  expect reading(typed) == reading(sheet)
}

// The tab, and all of Unicode's space separators.
const spaces = "\t \u{a0}\u{1680}\u{2000}\u{2001}\u{2002}\u{2003}\u{2004}\u{2005}\u{2006}\u{2007}"
  + "\u{2008}\u{2009}\u{200a}\u{202f}\u{205f}\u{3000}"

test "a sheet reads the same with any mix of spaces, wherever they are" (seed: Int) {
  var rng = random.new(seed), typed = ""
  sheet = plain_sheet(edit rng).replace("\n", ["\n", " \n "][rng.below(2)])
  choices = spaces.char_list()
  for it in sheet.chars {
    typed.push_char(if it == ' ' { choices[rng.below(choices.size)] } else { it })
  }

  expect reading(typed) == reading(sheet)
}

test "each space reads as one, and every other character but a line ending is kept" {
  for code in 0..=0xffff {
    letter = Char.of(u32(code)) else continue
    if endings.has("{letter}") { continue }
    expected = if spaces.contains("{letter}") { "a  b" } else { "a{letter}{letter}b" }
    expect read("length 0:01\ntitle a{letter}{letter}b").title == expected
  }
}

test "everything has to fit in the song" {
  expect mistakes_in("") == ["the song needs a length, as in \"length 2:30\""]
  expect mistakes_in("length 0:00") == ["line 1: the song has to last at least one frame"]
  expect mistakes_in("cue 0:10 1 far oak A\npause 0:09 to 0:10\nlength 0:10").is_empty()
  expect mistakes_in("cue 0:11 1 far oak A\npause 0:09 to 0:11\nlength 0:10") == [
    "\"A\" (0:11.00, pace 1) comes after the song ends at 0:10.00",
    "the pause at 0:09.00 goes on after the song ends at 0:10.00",
  ]
}

test "what comes too late is reported by kind: cues, lines, verses and then pauses" {
  text = "length 0:10\npause 0:09 to 0:11\nverse 0:12 V\nline 0:13 | L\ncue 0:14 1 far oak A"
  expect mistakes_in(text).map(it => it.cut('(').0) == [
    "\"A\" ",
    "the line \"L\" ",
    "the verse \"V\" ",
    "the pause at 0:09.00 goes on after the song ends at 0:10.00",
  ]
}

test "the count-in is given once at most, even if it's 0" {
  expect read("length 0:10\ncount-in 0") == read("length 0:10")
  expect mistakes_in("length 0:10\ncount-in 0\ncount-in 0")
    == ["line 3: the count-in was already given"]
}

test "a line may be on the song's last frame, but no later" {
  expect mistakes_in("line 0:10 | Home\nline 0:10.04 | Too late\nlength 0:10")
    == ["the line \"Too late\" (0:10.04) comes after the song ends at 0:10.00"]
}

test "each verse is inside the song, with a name and a frame of its own" {
  expect mistakes_in("length 0:10\nverse 0:10 A\nverse 0:09.96 a\nverse 0:00 3:16 AM").is_empty()
  expect mistakes_in("verse 0:10.04 Coda\nlength 0:10")
    == ["the verse \"Coda\" (0:10.04) comes after the song ends at 0:10.00"]
  expect mistakes_in("length 0:10\nverse 0:01 A B\nverse 0:02 C\nverse 0:03 A  B\nverse 0:02.01 D")
    == [
      "the verse \"A B\" (0:03.00) has the same name as the verse \"A B\" (0:01.00)",
      "the verse \"D\" (0:02.00) starts on the same frame as the verse \"C\" (0:02.00)",
    ]
}

test "two verses with one name are a mistake, though another comes between them" {
  expect mistakes_in("length 1:00\nverse 0:10 Chorus\nverse 0:25 Two\nverse 0:40 Chorus\n")
    == ["the verse \"Chorus\" (0:40.00) has the same name as the verse \"Chorus\" (0:10.00)"]
}

test "a sign with no words, a bad distance or too near a neighbor is a mistake" {
  (lines, message) = each(
    ("sign 30 |", "line 2: the sign at pace 30 needs words after a |"),
    ("sign 30 | \u{a0}", "line 2: the sign at pace 30 needs words after a |"),
    ("sign 0:30 | Kendal", "line 2: \"0:30\" isn't a whole number of paces, up to 1000000"),
    (
      "sign 36 | Penrith\nsign 10 | Shap\nsign 30 | Kendal",
      "the sign \"Penrith\" (pace 36) is fewer than 7 paces from the sign \"Kendal\" (pace 30)",
    ),
  )

  expect mistakes_in("length 1:00\n{lines}\n") == [message]
}

test "signs are at least seven paces apart, in whatever order they're listed" {
  expect mistakes_in("length 1:00\nsign 14 | A\nsign 0 | A\nsign 7 | B").is_empty()
  expect mistakes_in("length 1:00\nsign 9 | A\nsign 15 | C\nsign 9 | B") == [
    "the sign \"B\" (pace 9) is fewer than 7 paces from the sign \"A\" (pace 9)",
    "the sign \"C\" (pace 15) is fewer than 7 paces from the sign \"B\" (pace 9)",
  ]
}

test "a sign that's too long to be read is refused by its words" {
  words = "Carlisle by the old road over Shap Fell, which is closed to carts and cattle "
    + "from Michaelmas until Lady Day"
  expect mistakes_in("length 1:00\nsign 30 | {words}\n")
    == ["line 2: the sign \"{words}\" (pace 30) is too long to be read on its board"]
}

test "a sign holds the letters that README.md says, and one more is too long" {
  (letter, most) = each(("a", 27), ("A", 16), ("山", 13))
  row = letter.repeat(most)
  expect mistakes_in("length 1:00\nsign 0 | {row}\nsign 9 | {row} {row}").is_empty()

  words = each("{row}{letter}", "{row} {row}{letter}", "{row} {letter} {row}")
  expect mistakes_in("length 1:00\nsign 9 | {words}")
    == ["line 2: the sign \"{words}\" (pace 9) is too long to be read on its board"]
}

test "a sign of exactly 10 pixels is accepted, and one that's too long may also be too near" {
  expect mistakes_in("length 1:00\nsign 0 | AA{"a".repeat(24)}").is_empty()
  expect mistakes_in("length 1:00\nsign 0 | {"a".repeat(28)}\nsign 6 | B").size == 2
}

test "a sign that's too long is reported in its line's turn" {
  messages = mistakes_in("length 1:00\nseed x\nsign 0 | {"a".repeat(28)}\npause 5")
  expect messages.map(it => it.cut(':').0) == ["line 2", "line 3", "line 4"]
}

test "a damaged sheet is read or refused, with no panic" (position: u16, patch: Text) {
  text =
    "length 1:00.5\nseed 4\ntop-speed 7\ntown 1 to 9\npause 0:01 to 0:02\ncue 0:09 5 far oak A | B"
  at = Int(position) % text.size
  _ = mistakes_in("{text[..at]}{patch}{text[at + 1..]}")
}
