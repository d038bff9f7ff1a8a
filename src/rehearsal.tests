import ./samples { ferry }
import ./sheet

fn frames(start: Str, end: Str) -> (Int, Int) {
  found = passage(sheet.read(ferry), start, end)
  (found.from, found.to)
}

test "a verse runs until the next in time, or to the song's last frame" {
  expect frames("One", "One") == (0, 499) and frames("Two", "Two") == (500, 999)
  expect frames("One", "Last verse") == (0, 1500) and frames("0:35.5", "Two") == (888, 999)
}

test "a passage may be one frame long, but no shorter" {
  expect frames("1:00", "1:00") == (1500, 1500) and frames("Two", "0:20") == (500, 500)
  expect frames("Two", each("0:19.96", "One")) fails NoPassage { .. }

  song = sheet.read("length 0:01\nverse 0:01 C\nverse 0:00.04 B\nverse 0:00 A")
  expect passage(song, "A", "A").to == 0 and passage(song, "B", "B").to == 24
  expect passage(song, "C", "C") == Playback { count_in: 4, from: 25, to: 25 }
}

test "each end is a verse's exact name, or a time in the song" {
  wrong = each("one", "Last", "Last   verse", " Two", "", "1:00.04", "121:00")
  expect frames(wrong, "1:00") fails NoPassage { .. }
  expect frames("0:00", wrong) fails NoPassage { .. }
}

test "a rehearsal counts in as the sheet does, or else for four seconds" {
  (given, used) = each((0, 4), (1, 1), (30, 30))
  expect passage(sheet.read("length 0:01\ncount-in {given}"), "0:00", "0:01").count_in == used
}
