// These tests find a passage, and then play its rehearsal in the viewer.
import random
import ./pictures { frame_millis, open_animation, open_rehearsal }
import ./samples { ferry, random_words, scene_of }
import ./sheet
import ./viewer { Box, Element, Shape, are_alike, have_contrast, words_in }

fn frames(start: Str, end: Str) -> (Int, Int) {
  found = passage(sheet.read(ferry), start, end)
  (found.from, found.to)
}

test "a verse runs until the next in time, or to the song's last frame" {
  expect frames("One", "One") == (0, 499) and frames("Two", "Two") == (500, 999)
  expect frames("One", "Last verse") == (0, 1500) and frames("0:35.5", "Two") == (888, 999)
}

test "a passage may be one frame long, but no shorter" {
  expect frames("1:00", "1:00") == (1500, 1500) and frames("Two", "0:20") == (500, 500)
  expect frames("Two", each("0:19.96", "One")) fails NoPassage { .. }

  song = sheet.read("length 0:01\nverse 0:01 C\nverse 0:00.04 B\nverse 0:00 A")
  expect passage(song, "A", "A").to == 0 and passage(song, "B", "B").to == 24
  expect passage(song, "C", "C") == Playback { count_in: 4, from: 25, to: 25 }
}

test "each end is a verse's exact name, or a time in the song" {
  wrong = each("one", "Last", "Last   verse", " Two", "", "1:00.04", "121:00")
  expect frames(wrong, "1:00") fails NoPassage { .. }
  expect frames("0:00", wrong) fails NoPassage { .. }
}

test "a verse is found whichever space its name has, in the sheet or as an end" {
  song = sheet.read("length 0:02\nverse 0:01 Last{each(" ", "\u{a0}")}verse")
  name = "Last{each(" ", "\u{a0}", "\t")}verse"
  expect passage(song, name, name) == Playback { count_in: 4, from: 25, to: 50 }
}

test "a rehearsal counts in as the sheet does, or else for four seconds" {
  (given, used) = each((0, 4), (1, 1), (30, 30))
  expect passage(sheet.read("length 0:01\ncount-in {given}"), "0:00", "0:01").count_in == used
}

fn in_window(shapes: [Shape]) -> List<Shape> { shapes.filter(it => it.clip.bottom == 540.0) }

test "on every frame, a rehearsal's window shows what the performance does at that moment" {
  // One count-in starts before the song, and the other plays into a pause. Both end in mid-roll.
  (from, to) = each((10, 30), (95, 112))
  landscape = scene_of("length 0:05\ncount-in 1\npause 0:03 to 0:03.6\ncue 0:02 3 near well A")
  stage = open_animation(landscape)
  player = open_rehearsal(landscape, Playback { count_in: 1, from, to })
  for step in 0..25 + to - from + 4 {
    frame = (from - 25 + step).clamp(0, to)
    shapes = in_window(player.shapes(step * frame_millis))
    expect shapes.any(it => it.group == "walker")
    expect are_alike(shapes, in_window(stage.shapes(1000 + frame * frame_millis)))
  }
}

// The rehearsal without its window, so that the words below are quick to read.
fn open_bands(text: Str, start: Str, end: Str) -> Element {
  landscape = scene_of(text)
  var player = open_rehearsal(landscape, passage(landscape.song, start, end))
  player.remove_window()
  player
}

// The words in the caption band, and those in the prompter.
data Bands { caption: List<Text>, prompter: List<Text> }

// It also checks that the prompter's words are large and whole, and each have room of their own.
fn read_bands(player: Element, now: Int) -> Bands {
  shapes = player.shapes(now)
  at = shapes.find_last_where(it => it.words.is_empty()) else panic("there's no prompter")
  (above, band, texts) = (shapes[..at], shapes[at], shapes[at + 1..])
  expect band.box() == Box { ..player.page(), top: 596.0 }
  for index, it in texts {
    box = it.words_box()
    expect box.within(band.box()) == box and box.within(it.clip) == box
    expect texts[..index].all(other => other.words_box().within(box).is_empty())
    expect it.font_size >= 20.0 and have_contrast(it.fill, band.fill)
  }

  expect above.all(it => it.words.is_empty() or 540.0 < it.box().top < 596.0)
  Bands { caption: words_in(above), prompter: words_in(texts) }
}

test "the prompter counts down to each caption in the passage, and then shows just the time" {
  player = open_bands(ferry, "0:35.5", "0:57")
  mill = "The mill / (softly) / The sails went round"
  home = "And the ferry took me home"
  for (now, expected) in [
    (0, "The Ferry, 3 | Oh, in 8"),
    (2999, "The Ferry, 1 | Oh, in 5"),
    (3000, "{mill} | 0:35, Oh, in 5"),
    (3480, "{mill} | 0:36, Oh, in 4"),
    (7439, "{mill} | 0:39, Oh, in 1"),
    (7440, "Oh | 0:39, I saw the keep, in 1"),
    (7480, "I saw the keep | 0:40, {home}, in 16"),
    (23_480, "{home} | 0:56"),
    (999_999, "{home} | 0:57"),
  ] {
    bands = read_bands(player, now)
    expect "{bands.caption.join(", ")} | {bands.prompter.join(", ")}" == expected
  }
}

test "a line that has the title's words is prompted, though the title isn't" {
  expect read_bands(open_bands("title T\nlength 1:05", "0:00", "1:05"), 0)
    == Bands { caption: ["T", "4"], prompter: [] }
  player = open_bands("title T\nlength 1:05\nline 0:00 | T", "0:00", "1:05")
  expect read_bands(player, 0) == Bands { caption: ["T", "4"], prompter: ["T", "in 4"] }
  expect read_bands(player, 69_000) == Bands { caption: ["T"], prompter: ["1:05"] }
}

// The expected words are worked out frame by frame from the sheet, with none of the code's help.
test "on every frame of any passage, the caption and the prompter are as the sheet says" (
  seed: Int,
) {
  var rng = random.new(seed)
  spots = [0, 1, 24, 25, 26, 50, 63, 99, 100]  // few, so that things often fall on one frame
  count_in = rng.below(3)
  var text = "title T\nlength 0:04\npause 0:00 to 0:04\ncount-in {count_in}\n"
  var sung = List.filled(101, List<Text>())
  for line in 0..rng.below(6) {
    frame = spots[rng.below(spots.size)]
    text.add("line {timing.clock(frame)} | L{line}\n")
    sung[frame].push("L{line}")
  }

  if rng.below(2) == 0 {
    frame = spots[rng.below(spots.size)]
    text.add("cue {timing.clock(frame)} 0 far oak Oak\n")
    sung[frame].insert(0, "Oak")
  }

  ends = List.filled_by(2, _ => spots[rng.below(spots.size)]).sorted()
  (from, to) = (ends[0], ends[1])
  player = open_bands(text, timing.clock(from), timing.clock(to))
  lead = 25 * (if count_in == 0 { 4 } else { count_in })
  for step in 0..lead + to - from + 30 {
    frame = min(from - lead + step, to)
    var caption: List<Text> = ["T"], prompter = List<Text>()
    if frame < from {
      caption.push("{(from - frame + 24) / 25}")
    } else {
      if sung[..frame + 1].last_where(it => not it.is_empty()) is some(words) {
        caption[0] = words.join(" / ")
      }

      prompter.push("0:0{frame / 25}")
    }

    for due in max(from, frame + 1)..to + 1 {
      if sung[due].is_empty() { continue }
      prompter.append([sung[due].join(" / "), "in {(due - frame + 24) / 25}"])
      break
    }

    expect read_bands(player, step * frame_millis) == Bands { caption, prompter }
    expect read_bands(player, step * frame_millis + 39) == Bands { caption, prompter }
  }
}

test "any prompt fits in the prompter at its full size, with no letter lost" (seed: Int) {
  var rng = random.new(seed)
  lines = List.filled_by(2, _ => random_words(edit rng, 40).replace(" ", [" ", ""][rng.below(2)]))
  text = "length 0:01\ncount-in 1\nline 0:00 | {lines[0]}\nline 0:01 | {lines[1]}"
  player = open_bands(text, "0:00", "0:01")
  for (now, expected) in [(0, "{lines[0]} in 1"), (1000, "0:00 {lines[1]} in 1")] {
    expect read_bands(player, now).prompter.join("").replace(" ", "") == expected.replace(" ", "")
  }
}

test "the longest song's time and count fit beside a prompt" {
  words = "🌊".repeat(27)
  text = "length 120:00\ncount-in 30\npause 0:00 to 120:00\nline 120:00 | {words}"
  player = open_bands(text, "0:00", "120:00")
  expect read_bands(player, 0).prompter == [words, "in 7230"]
  expect read_bands(player, 6_030_000).prompter == ["100:00", words, "in 1200"]
  expect read_bands(player, 7_230_000).prompter == ["120:00"]
}
