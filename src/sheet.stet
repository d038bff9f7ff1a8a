// Reads a cue sheet. README.md describes the format.
import ./layers { Layer, Paces }
import ./signs
import ./song {
  CountIn, Country, Landmark, Line, Pause, Sight, Sign, Song, Stretch, TopSpeed, Verse,
}
import ./timing { Frame }

const min_sign_gap = 7  // paces

// All that's wrong with a sheet, with a message for each mistake.
pub data Mistakes { messages: List<Text> }

type Mistake { message: Text }

fn mistake(take message: Text) -> Mistake { Mistake { message } }

// What a line may start with, in the order that a message lists them. A setting is given only once.
table Keyword | word: Str   | is_setting: Bool {
  title       | "title"     | true
  length      | "length"    | true
  seed        | "seed"      | true
  top_speed   | "top-speed" | true
  count_in    | "count-in"  | true
  cue         | "cue"       | false
  line        | "line"      | false
  verse       | "verse"     | false
  sign        | "sign"      | false
  pause       | "pause"     | false
  forest      | "forest"    | false
  town        | "town"      | false
  shore       | "shore"     | false
  meadow      | "meadow"    | false
}

fn read_keyword(word: Str) -> Keyword {
  if Keyword.all.first_where(it => it.word == word) is some(keyword) { return keyword }
  words = Keyword.all.map(it => it.word)
  last = words.size - 1
  fail mistake("a line starts with {words[..last].join(", ")} or {words[last]}, and not \"{word}\"")
}

fn read_time(word: Str) -> Frame {
  timing.parse(word) else fail mistake("\"{word}\" isn't a time like 1:05 or 1:05.5, up to 120:00")
}

fn read_paces(word: Str) -> Paces {
  if word.parse_digits(10) is some(number) and Paces.of(number) is some(paces) { return paces }
  fail mistake("\"{word}\" isn't a whole number of paces, up to {layers.max_paces}")
}

fn read_layer(word: Str) -> Layer {
  if Layer.from_name(word) is some(layer) and layer.takes_landmarks() { return layer }
  fail mistake("\"{word}\" isn't a landmark's layer: use near, middle or far")
}

fn read_sight(word: Str) -> Sight {
  if Sight.from_name(word) is some(sight) { return sight }
  fail mistake("there's no picture of \"{word}\": use {Sight.all.map(it => it.name).join(", ")}")
}

fn read_top_speed(word: Str) -> TopSpeed {
  if word.parse_digits(10) is some(number) and TopSpeed.of(number) is some(speed) { return speed }
  fail mistake("the top speed has to be a whole number of paces a second, from 1 to 20")
}

fn read_count_in(word: Str) -> CountIn {
  if word.parse_digits(10) is some(number) and CountIn.of(number) is some(seconds) {
    return seconds
  }

  fail mistake("the count-in has to be a whole number of seconds, from 0 to {timing.max_count_in}")
}

fn read_length(word: Str) -> Frame {
  length = read_time(word)
  if length == 0 { fail mistake("the song has to last at least one frame") }
  length
}

fn read_landmark(text: Str) -> Landmark {
  (head, lyric) = text.cut('|')
  words = head.words().list()
  [time, distance, layer, sight, _, ..] =
    words else fail mistake("expected cue TIME PACES LAYER PICTURE NAME")

  Landmark {
    frame: read_time(time),
    paces: read_paces(distance),
    layer: read_layer(layer),
    sight: read_sight(sight),
    name: words[4..].join(" "),
    lyric: (lyric else "").trim(),
  }
}

// Cuts a line of this form into the one word before its |, and the words after it if there are any.
fn cut_at_bar(text: Str, form: Str) -> (Str, Str?) {
  (head, tail) = text.cut('|')
  [place] = head.words().list() else fail mistake("expected {form}")
  words = (tail else "").trim()
  (place, if words.is_empty() { none } else { words })
}

fn no_words(owner: Str) -> Mistake { mistake("{owner} needs words after a |") }

fn read_sung_line(text: Str) -> Line {
  (time, words) = cut_at_bar(text, "line TIME | WORDS")
  frame = read_time(time)
  Line { frame, words: words else fail no_words("the line at {timing.clock(frame)}") }
}

fn read_sign(text: Str) -> Sign {
  (distance, words) = cut_at_bar(text, "sign PACES | WORDS")
  paces = read_paces(distance)
  Sign { paces, words: words else fail no_words("the sign at pace {paces}") }
}

fn read_verse(text: Str) -> Verse {
  words = text.words().list()
  time = words.first() else fail mistake("expected verse TIME NAME")
  verse = Verse { frame: read_time(time), name: words[1..].join(" ") }
  if verse.name.is_empty() {
    fail mistake("the verse at {timing.clock(verse.frame)} needs a name")
  }

  if timing.parse(verse.name) is not none {
    fail mistake("{verse.label()} has a name that reads as a time")
  }

  verse
}

fn read_pause(text: Str) -> Pause {
  [start, "to", end] = text.words().list() else fail mistake("expected pause TIME to TIME")
  from = read_time(start)
  to = read_time(end)
  if from >= to {
    fail mistake("the pause has to end at least one frame after it starts")
  }

  Pause { from, to }
}

fn read_stretch(country: Country, text: Str) -> Stretch {
  [start, "to", end] =
    text.words().list() else fail mistake("expected {country.name} PACES to PACES")
  from = read_paces(start)
  to = read_paces(end)
  if from >= to {
    fail mistake("the {country.name} has to end after it starts")
  }

  Stretch { country, from, to }
}

// A song as far as it has been read, with the settings and the mistakes that have been met.
type Draft { song: Song, settings: Set<Keyword>, messages: List<Text> }

fn Draft.report(edit self, line_number: Int, message: Str) {
  @messages.push("line {line_number}: {message}")
}

fn Draft.add_stretch(edit self, stretch: Stretch) {
  clash = @song.stretches.first_where(other => other.from < stretch.to and stretch.from < other.to)
  if clash is some(other) {
    fail mistake("this overlaps the {other.country.name} from {other.from} to {other.to}")
  }

  @song.stretches.push(stretch)
}

// A sign that's too long is reported but not left out, so that one too near it is reported as well.
fn Draft.add_sign(edit self, line_number: Int, sign: Sign) {
  if not signs.is_legible(sign) {
    @report(line_number, "{sign.label()} is too long to be read on its board")
  }

  @song.signs.push(sign)
}

// A line that fails adds nothing to the song.
fn Draft.read_line(edit self, line_number: Int, line: Str) {
  word = line.words().first() else return
  if word.starts_with("#") { return }
  keyword = read_keyword(word)
  if keyword.is_setting {
    if @settings.has(keyword) { fail mistake("the {word} was already given") }
    @settings.add(keyword)
  }

  rest = line.trim().trim_prefix(word).trim()
  match keyword {
    :title => @song.title = rest
    :length => @song.length = read_length(rest)
    :seed => @song.seed = rest.to_int() else fail mistake("the seed has to be a whole number")
    :top_speed => @song.top_speed = read_top_speed(rest)
    :count_in => @song.count_in = read_count_in(rest)
    :cue => @song.landmarks.push(read_landmark(rest))
    :line => @song.lines.push(read_sung_line(rest))
    :verse => @song.verses.push(read_verse(rest))
    :sign => @add_sign(line_number, read_sign(rest))
    :pause => @song.pauses.push(read_pause(rest))
    :forest => @add_stretch(read_stretch(:forest, rest))
    :town => @add_stretch(read_stretch(:town, rest))
    :shore => @add_stretch(read_stretch(:shore, rest))
    :meadow => @add_stretch(read_stretch(:meadow, rest))
  }
}

fn overruns(song: Song) -> List<Text> {
  ending = "the song ends at {timing.clock(song.length)}"
  late = song.landmarks.filter(it => it.frame > song.length).map(it => it.label())
    + song.lines.filter(it => it.frame > song.length).map(it => it.label())
    + song.verses.filter(it => it.frame > song.length).map(it => it.label())
  var messages = late.map(label => "{label} comes after {ending}")
  for pause in song.pauses {
    if pause.to > song.length {
      messages.push("the pause at {timing.clock(pause.from)} goes on after {ending}")
    }
  }

  messages
}

// No two verses may share a name or a frame.
fn clashes(verses: [Verse]) -> List<Text> {
  var by_name = Map<Text, Verse>(), by_frame = Map<Int, Verse>(), messages = List<Text>()
  for verse in verses {
    if by_name.get(verse.name) is some(other) {
      messages.push("{verse.label()} has the same name as {other.label()}")
    } else if by_frame.get(verse.frame) is some(other) {
      messages.push("{verse.label()} starts on the same frame as {other.label()}")
    }

    by_name[verse.name] = verse
    by_frame[verse.frame] = verse
  }

  messages
}

// The signs are in order along the road, so each is only compared with the one before it.
fn signs_too_near(in_order: [Sign]) -> List<Text> {
  var messages = List<Text>()
  for i in 1..in_order.size {
    (previous, sign) = (in_order[i - 1], in_order[i])
    if sign.paces - previous.paces < min_sign_gap {
      messages.push("{sign.label()} is fewer than {min_sign_gap} paces from {previous.label()}")
    }
  }

  messages
}

fn plain_char(typed: Char) -> Char {
  if typed is '\n' | '\r' | '\u{b}' | '\u{c}' | '\u{85}' | '\u{2028}' | '\u{2029}' { return '\n' }
  if typed.is_space() { ' ' } else { typed }
}

// The text with LF for each line ending, and a plain space for each other blank. Those are all that
// the rest of this module looks for.
pub fn plain(text: Str) -> Text {
  Text.from_chars(text.replace("\r\n", "\n").char_list().map(it => plain_char(it)))
}

pub fn read(text: Str) -> Song {
  claim if succeeds { result.is_in_order() }

  var draft = Draft { song: Song { length: 0 }, settings: Set(), messages: [] }
  for index, line in plain(text).trim_prefix("\u{feff}").lines() {
    draft.read_line(index + 1, line) catch e { draft.report(index + 1, e.message) }
  }

  var messages = take draft.messages
  if not draft.settings.has(:length) {
    messages.push("the song needs a length, as in \"length 2:30\"")
  }

  if draft.song.length > 0 { messages.append(overruns(draft.song)) }
  messages.append(clashes(draft.song.verses))
  draft.song.signs.sort_by(sign => sign.paces)
  messages.append(signs_too_near(draft.song.signs))
  if not messages.is_empty() { fail Mistakes { messages } }

  draft.song.landmarks.sort_by(landmark => (landmark.frame, landmark.paces))
  draft.song
}
