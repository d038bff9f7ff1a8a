import ./rehearsal { passage }
import ./samples { carlisle, coast, ferry, scene_of }
import ./sheet

test "the timetable has verses and lines at the song's own times, and then the count-in" {
  expected = """
       time  pace  speed  what
    0:00.00   0.0    0.0  start
    0:00.00   0.0    0.0  verse: One
    0:04.00   7.6    2.1  line: I rose before the sun
    0:10.00  20.0    1.8  The well (near well)
    0:20.00  37.6    0.0  verse: Two
    0:20.00  37.6    0.0  line: The road was long
    0:20.00  37.6    0.0  pause until 0:24.00
    0:30.00  48.0    1.8  The mill (middle mill)
    0:30.00  48.0    1.8  line: (softly)
    0:30.00  48.0    1.8  line: The sails went round
    0:39.96  67.9    1.8  line: Oh
    0:40.00  68.0    1.8  verse: Last verse
    0:40.00  68.0    1.8  The keep (far castle)
    0:56.00  96.0    0.0  The ferry (near ship)
    0:56.00  96.0    0.0  pause until 1:00.00
    1:00.00  96.0    0.0  line: Home
    1:00.00  96.0    0.0  end
    The fastest cranking is 2.1 paces a second.
    The count-in lasts 0:03.00.

    """

  expect timetable(scene_of(ferry)) == expected
}

test "the timetable has each sign on the first frame that reaches it" {
  expected = """
       time  pace  speed  what
    0:00.00   0.0    0.0  start
    0:00.00   0.0    0.0  verse: One
    0:00.00   0.0    0.0  sign: Home
    0:10.00  20.0    1.8  The well (near well)
    0:17.20  33.1    1.8  sign: Gretna Green
    0:20.00  37.6    0.0  pause until 0:24.00
    0:30.00  48.0    1.8  The mill (middle mill)
    0:40.00  68.0    1.8  verse: Two
    0:40.00  68.0    1.8  The keep (far castle)
    0:40.00  68.0    1.8  line: So high
    0:40.00  68.0    1.8  sign: Naworth
    0:47.88  82.0    1.8  sign: Carlisle 2 miles
    0:56.00  96.0    0.0  The Crown (near inn)
    0:56.00  96.0    0.0  pause until 1:00.00
    1:00.00  96.0    0.0  end
    The fastest cranking is 2.1 paces a second.
    The count-in lasts 0:03.00.

    """

  expect timetable(scene_of(carlisle)) == expected
}

test "a sign where the scroll rests or ends is listed as the scroll gets there" {
  expected = """
       time  pace  speed  what
    0:00.00   0.0    0.0  start
    0:06.40  13.0    2.1  sign: Ale & <beds>
    0:10.00  20.0    0.0  The spire (far church)
    0:10.00  20.0    0.0  sign: St Bees
    0:10.00  20.0    0.0  pause until 0:14.00
    0:26.00  44.0    0.0  The light (far lighthouse)
    0:26.00  44.0    0.0  sign: Land's End
    0:26.00  44.0    0.0  pause until 0:30.00
    0:30.00  44.0    0.0  end
    The fastest cranking is 2.1 paces a second.

    """

  expect timetable(scene_of(coast)) == expected
}

test "a sign on two rows has one row in the timetable" {
  text = """
    length 0:30
    seed 13
    forest 0 to 60
    sign 0 | Newcastle upon Tyne 58 miles
    sign 20 | Newcastle-upon-Tyne, 58 miles by the old road
    sign 40 | Carlisle
    pause 0:20.68 to 0:30
    """

  expected = """
       time  pace  speed  what
    0:00.00   0.0    0.0  start
    0:00.00   0.0    0.0  sign: Newcastle upon Tyne 58 miles
    0:10.32  20.0    2.0  sign: Newcastle-upon-Tyne, 58 miles by the old road
    0:20.44  40.0    0.7  sign: Carlisle
    0:20.68  40.1    0.0  pause until 0:30.00
    0:30.00  40.1    0.0  end
    The fastest cranking is 2.0 paces a second.

    """

  expect timetable(scene_of(text)) == expected
}

test "the timetable has a plain space for each tab or Unicode space" {
  text = "length\u{a0}1:00\n\u{3000}\nline 0:20 | And\tso to bed\n"
    + "sign\u{3000}30 | Carlisle\t2\u{a0}miles\u{a0}\n"
  expected = """
       time   pace  speed  what
    0:00.00    0.0    0.0  start
    0:15.32   30.0    2.0  sign: Carlisle 2 miles
    0:20.00   39.4    2.0  line: And so to bed
    1:00.00  118.7    0.0  end
    The fastest cranking is 2.0 paces a second.

    """

  expect timetable(scene_of(text)) == expected
}

test "on one frame, the timetable's order is start, verse, cues, lines, signs, pauses and end" {
  words = "sign 0 | S\nline 0:00 | B\nline 0:01 | C\nline 0:00 | A\nverse 0:01 Two\nverse 0:00 One"
  landscape = scene_of("length 0:01\npause 0:00 to 0:01\n{words}\ncue 0:00 0 far oak Oak")
  expect timetable(landscape).lines()[1..11].map(row => row[22..]) == [
    "start",
    "verse: One",
    "Oak (far oak)",
    "line: B",
    "line: A",
    "sign: S",
    "pause until 0:01.00",
    "verse: Two",
    "line: C",
    "end",
  ]
}

test "overlapping pauses each have a row, and so do the cues that share a frame in them" {
  text = """
    length 0:30
    top-speed 2
    pause 0:15 to 0:30
    cue 0:12 16 far mill Mill
    cue 0:12 16 near well Well
    pause 0:10 to 0:20
    """

  expected = """
       time  pace  speed  what
    0:00.00   0.0    0.0  start
    0:10.00  16.0    0.0  pause until 0:20.00
    0:12.00  16.0    0.0  Mill (far mill)
    0:12.00  16.0    0.0  Well (near well)
    0:15.00  16.0    0.0  pause until 0:30.00
    0:30.00  16.0    0.0  end
    The fastest cranking is 2.0 paces a second.

    """

  expect timetable(scene_of(text)) == expected
}

fn listing(text: Str, from: Str, to: Str) -> Text {
  song = sheet.read(text)
  rehearsal(song, passage(song, from, to))
}

test "a rehearsal lists no sign" {
  expect listing(carlisle, "Two", "Two") == """
    Count-in 0:03.00, then 0:40.00 to 1:00.00.
    0:40.00  0:03.00  I saw the keep / So high
    0:56.00  0:19.00  And there I laid me down

    """
}

test "a caption has a plain space for a tab, and a cue whose line is blank has its name" {
  text = "length 1:00\ncue 0:10 20 near well The well |\u{a0}\nline 0:20 | And\tso to bed\n"
    + "cue 0:30 60 middle mill The mill | The sails\twent round\n"
  expect listing(text, "0:00", "1:00") == """
    Count-in 0:04.00, then 0:00.00 to 1:00.00.
    0:10.00  0:14.00  The well
    0:20.00  0:24.00  And so to bed
    0:30.00  0:34.00  The sails went round

    """
}

test "a rehearsal counts in even if the sheet doesn't, and never lists the title" {
  cues = "cue 0:10 20 near well The well\ncue 0:16 32 middle mill The mill\n"
  text = "title No count-in\nlength 0:20\n{cues}"
  expect listing(text, "0:00", "0:10")
    == "Count-in 0:04.00, then 0:00.00 to 0:10.00.\n0:10.00  0:14.00  The well\n"
  expect listing(text, "0:11", "0:15") == "Count-in 0:04.00, then 0:11.00 to 0:15.00.\n"
}

test "a rehearsal's rows are never padded, can outlast the longest song, and are safe to print" {
  text = "title A\nlength 120:00\ncount-in 30\nline 0:00 | A\nline 120:00 | B\u{1b}"
  expect listing(text, "0:00", "120:00") == """
    Count-in 0:30.00, then 0:00.00 to 120:00.00.
    0:00.00  0:30.00  A
    120:00.00  120:30.00  B\u{fffd}

    """
}
