import random
import ./samples { ferry, scene_of }
import ./sheet
import ./show
import ./viewer

fn frames(start: Str, end: Str) -> (Int, Int) {
  found = passage(sheet.read(ferry), start, end)
  (found.from, found.to)
}

test "a verse runs until the next in time, or to the song's last frame" {
  expect frames("One", "One") == (0, 499) and frames("Two", "Two") == (500, 999)
  expect frames("One", "Last verse") == (0, 1500) and frames("0:35.5", "Two") == (888, 999)
}

test "a passage may be one frame long, but no shorter" {
  expect frames("1:00", "1:00") == (1500, 1500) and frames("Two", "0:20") == (500, 500)
  expect frames("Two", each("0:19.96", "One")) fails NoPassage { .. }

  song = sheet.read("length 0:01\nverse 0:01 C\nverse 0:00.04 B\nverse 0:00 A")
  expect passage(song, "A", "A").to == 0 and passage(song, "B", "B").to == 24
  expect passage(song, "C", "C") == Playback { count_in: 4, from: 25, to: 25 }
}

test "each end is a verse's exact name, or a time in the song" {
  wrong = each("one", "Last", "Last   verse", " Two", "", "1:00.04", "121:00")
  expect frames(wrong, "1:00") fails NoPassage { .. }
  expect frames("0:00", wrong) fails NoPassage { .. }
}

test "a verse is found whichever space its name has, in the sheet or as an end" {
  song = sheet.read("length 0:02\nverse 0:01 Last{each(" ", "\u{a0}")}verse")
  name = "Last{each(" ", "\u{a0}", "\t")}verse"
  expect passage(song, name, name) == Playback { count_in: 4, from: 25, to: 50 }
}

test "a rehearsal counts in as the sheet does, or else for four seconds" {
  (given, used) = each((0, 4), (1, 1), (30, 30))
  expect passage(sheet.read("length 0:01\ncount-in {given}"), "0:00", "0:01").count_in == used
}

fn play(text: Str, start: Str, end: Str) -> viewer.Element {
  landscape = scene_of(text)
  var player = viewer.open(show.rehearsal(landscape, passage(landscape.song, start, end)))
  player.remove_window()
  player
}

// The words in the caption band, and those in the prompter.
fn read_bands(player: viewer.Element, now: Int) -> (List<Text>, List<Text>) {
  shapes = player.shapes(now)
  (
    viewer.words_in(shapes.filter(it => 540.0 < it.box().top < 596.0)),
    viewer.words_in(shapes.filter(it => it.box().top > 596.0)),
  )
}

test "the prompter counts down to each caption in the passage, and then shows just the time" {
  player = play(ferry, "0:35.5", "0:57")
  mill = "The mill / (softly) / The sails went round"
  home = "And the ferry took me home"
  for (now, expected) in [
    (0, "The Ferry, 3 | Oh, in 8"),
    (2999, "The Ferry, 1 | Oh, in 5"),
    (3000, "{mill} | 0:35, Oh, in 5"),
    (3480, "{mill} | 0:36, Oh, in 4"),
    (7439, "{mill} | 0:39, Oh, in 1"),
    (7440, "Oh | 0:39, I saw the keep, in 1"),
    (7480, "I saw the keep | 0:40, {home}, in 16"),
    (23_480, "{home} | 0:56"),
    (999_999, "{home} | 0:57"),
  ] {
    (band, prompt) = read_bands(player, now)
    expect "{band.join(", ")} | {prompt.join(", ")}" == expected
  }
}

test "a line that has the title's words is prompted, though the title isn't" {
  expect read_bands(play("title T\nlength 1:05", "0:00", "1:05"), 0) == (["T", "4"], [])
  player = play("title T\nlength 1:05\nline 0:00 | T", "0:00", "1:05")
  expect read_bands(player, 0) == (["T", "4"], ["T", "in 4"])
  expect read_bands(player, 69_000) == (["T"], ["1:05"])
}

// The expected words are worked out frame by frame from the sheet, with none of the code's help.
test "on every frame of any passage, the caption and the prompter are as the sheet says" (
  seed: Int,
) {
  var rng = random.new(seed)
  spots = [0, 1, 24, 25, 26, 50, 63, 99, 100]  // few, so that things often fall on one frame
  count_in = rng.below(3)
  var text = "title T\nlength 0:04\npause 0:00 to 0:04\ncount-in {count_in}\n"
  var sung = List.filled(101, List<Text>())
  for line in 0..rng.below(6) {
    frame = spots[rng.below(spots.size)]
    text.add("line {timing.clock(frame)} | L{line}\n")
    sung[frame].push("L{line}")
  }

  if rng.below(2) == 0 {
    frame = spots[rng.below(spots.size)]
    text.add("cue {timing.clock(frame)} 0 far oak Oak\n")
    sung[frame].insert(0, "Oak")
  }

  ends = List.filled_by(2, _ => spots[rng.below(spots.size)]).sorted()
  (from, to) = (ends[0], ends[1])
  player = play(text, timing.clock(from), timing.clock(to))
  lead = 25 * (if count_in == 0 { 4 } else { count_in })
  for step in 0..lead + to - from + 30 {
    frame = min(from - lead + step, to)
    var band: List<Text> = ["T"], prompt = List<Text>()
    if frame < from {
      band.push("{(from - frame + 24) / 25}")
    } else {
      if sung[..frame + 1].last_where(it => not it.is_empty()) is some(words) {
        band[0] = words.join(" / ")
      }

      prompt.push("0:0{frame / 25}")
    }

    for due in max(from, frame + 1)..to + 1 {
      if sung[due].is_empty() { continue }
      prompt.append([sung[due].join(" / "), "in {(due - frame + 24) / 25}"])
      break
    }

    expect read_bands(player, step * 40) == (band, prompt)
    expect read_bands(player, step * 40 + 39) == (band, prompt)
  }
}
