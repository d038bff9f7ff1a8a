// These tests run the real main on a simulated machine. They're about what each command prints and
// saves, and how it exits. The details of a report or a picture are tested with its own module.
import codec
import sha256
import server/scenarios { CommandResult, read_file, run_command, write_file }
import ./samples { carlisle, coast, ferry, scene_of }

const walk = """
  title A <Short> Walk
  length 0:20
  forest 0 to 12
  cue 0:05 10 near oak The oak | Down by the oak & the ash
  pause 0:08 to 0:10
  cue 0:16 28 far mill The mill
  """

// The machine starts with one file, which is named "song".
fn with_sheet(text: Str, steps: fn()) {
  scenarios.run(main, autostart: false, files: [("song", text.bytes)], steps)
}

// What each command does with a good sheet.

test "plan prints the timetable" with scenarios {
  timetable = """
       time  pace  speed  what
    0:00.00   0.0    0.0  start
    0:05.00  10.0    2.0  The oak (near oak)
    0:08.00  15.8    0.0  pause until 0:10.00
    0:16.00  28.0    2.0  The mill (far mill)
    0:20.00  35.3    0.0  end
    The fastest cranking is 2.2 paces a second.

    """

  with_sheet(walk, () => {
    expect run_command("plan song") == CommandResult { stdout: timetable }
  })
}

test "plan prints just the report, whatever the sheet has in it" with scenarios {
  text = each(ferry, carlisle, coast)
  with_sheet(text, () => {
    expect run_command("plan song") == CommandResult { stdout: report.timetable(scene_of(text)) }
  })
}

test "paint saves the animation, the sky and each strip, with its timings" with scenarios {
  with_sheet(walk, () => {
    expect run_command("paint song out") == CommandResult {}
    for name in [
      "scroll", "sky", "strip-1-peaks", "strip-3-middle", "strip-5-road", "strip-6-verge",
    ] {
      expect (read_file("out/{name}.svg") else "").ends_with("</svg>\n")
    }

    near = read_file("out/strip-4-near.svg") else ""
    expect near.contains("<title>A &lt;Short&gt; Walk (near strip)</title>")
    expect near.contains("<title>The oak</title><g transform='translate(700 394)")
    expect near.contains("<text x='700' dx='4' y='556' font-size='12'>0:05.00 The oak</text>")
    expect not near.contains("The mill")
    expect (read_file("out/strip-2-far.svg") else "").contains("The mill")
  })
}

test "paint saves each picture under its own name, replaces old ones and leaves the rest"
    with scenarios {
  landscape = scene_of(walk)
  with_sheet(walk, () => {
    write_file("scroll.svg", "an older scroll")
    write_file("notes.svg", "the singer's own")
    expect run_command("paint song .") == CommandResult {}
    expect read_file("scroll.svg") == show.animation(landscape)
    expect read_file("sky.svg") == strips.backdrop(landscape)
    for index, name in ["1-peaks", "2-far", "3-middle", "4-near", "5-road", "6-verge"] {
      picture = read_file("strip-{name}.svg") else ""
      expect picture == strips.strip(landscape, landscape.grounds[index])
      expect picture.contains("({name[2..]} strip)</title>")
    }

    expect read_file("notes.svg") == "the singer's own" and read_file("song") == walk
    expect run_command("still song 0:16").stdout == show.still(landscape, 400)
  })
}

test "still prints one frame, with the words that go with it" with scenarios {
  with_sheet(walk, () => {
    picture = run_command("still song 0:05").stdout
    expect picture.contains("<g id='near'><g transform='translate(-220)'>")
    expect picture.contains(">Down by the oak &amp; the ash</text>")
    expect run_command("still song 0:04.96").stdout.contains(">A &lt;Short&gt; Walk</text>")
    expect run_command("still song 0:20").stdout.contains(">The mill</text>")
  })
}

test "rehearse saves a passage, and lists the captions that are due in it" with scenarios {
  landscape = scene_of(ferry)
  with_sheet(ferry, () => {
    expect run_command("rehearse song Two Two out.svg") == CommandResult {
      stdout: """
        Count-in 0:03.00, then 0:20.00 to 0:39.96.
        0:20.00  0:03.00  The road was long
        0:30.00  0:13.00  The mill / (softly) / The sails went round
        0:39.96  0:22.96  Oh

        """,
    }

    expect run_command("rehearse song 0:35.5 'Last verse' out.svg") == CommandResult {
      stdout: """
        Count-in 0:03.00, then 0:35.52 to 1:00.00.
        0:39.96  0:07.44  Oh
        0:40.00  0:07.48  I saw the keep
        0:56.00  0:23.48  And the ferry took me home
        1:00.00  0:27.48  Home

        """,
    }

    expect read_file("out.svg")
      == show.rehearsal(landscape, rehearsal.passage(landscape.song, "0:35.52", "1:00"))
  })
}

test "rehearse finds a verse with either space in its name, and a # doesn't end a line"
    with scenarios {
  text = "length 0:30\nverse 0:10 Last\u{a0}verse\nline 0:05 | Before\n"
    + "line 0:12.02 | So tall # softly\ncue 0:12.04 20 far oak Oak\n"
  with_sheet(text, () => {
    expect run_command("rehearse song 'Last\u{a0}verse' 'Last verse' end.svg") == CommandResult {
      stdout: "Count-in 0:04.00, then 0:10.00 to 0:30.00.\n0:12.04  0:06.04  Oak / So tall # softly\n",
    }
  })
}

fn digest(text: Str) -> Text { codec.hex(sha256.sha256(text)[..4]) }

// These digests guard every byte of the timetable and the pictures, so that a sheet paints the same
// scroll in a later version, and one strip can be reprinted. They also notice what no other test
// looks at, such as a color or the order of the random draws. Replace one only if its picture was
// meant to change.
test "a sheet with no signs gives the pictures and the timetable that it always did"
    with scenarios {
  with_sheet("{ferry}\nforest 0 to 30\ntown 30 to 60\nshore 80 to 99", () => {
    expect digest(run_command("plan song").stdout) == "d136795a"
    expect digest(run_command("still song 0:30").stdout) == "dbcf16da"
    expect run_command("paint song .") == CommandResult {}
    expect run_command("rehearse song Two Two two.svg").exit_code == 0
    for (name, expected) in [
      ("two", "eadd91f1"),
      ("scroll", "85d5553f"),
      ("sky", "47c29eaa"),
      ("strip-1-peaks", "7aa4adb4"),
      ("strip-2-far", "8185b7a5"),
      ("strip-3-middle", "6c173219"),
      ("strip-4-near", "da8f599e"),
      ("strip-5-road", "500ace46"),
      ("strip-6-verge", "5f09cf88"),
    ] {
      expect digest(read_file("{name}.svg") else "") == expected
    }
  })
}

// A sheet that's refused, which exits with 1.

// Every command exits with 1, prints just these messages, and saves nothing.
fn expect_refused(text: Str, messages: [Text]) {
  stderr = messages.map(it => "scroll: {it}\n").join("")
  with_sheet(text, () => {
    for command in [
      "plan song",
      "paint song .",
      "paint song out",
      "still song 0:10",
      "rehearse song 0:00 0:01 sky.svg",
    ] {
      expect run_command(command) == CommandResult { exit_code: 1, stderr }
      expect read_file("sky.svg") is none and read_file("out/sky.svg") is none
    }
  })
}

test "a sheet with mistakes is refused" with scenarios {
  expect_refused("length 1:00\npause 5\nseed \u{1b}", [
    "line 2: expected pause TIME to TIME",
    "line 3: the seed has to be a whole number",
  ])
}

test "stretches may meet, but one that overlaps another is refused" with scenarios {
  expect_refused("length 1:00\nforest 0 to 20\ntown 20 to 40\nshore 39 to 60\n", [
    "line 4: this overlaps the town from 20 to 40",
  ])
}

test "a song that can't be cranked is refused" with scenarios {
  cues =
    "cue 0:05 10 near oak The oak\ncue 0:10 5 far mill The mill\ncue 0:15 500 far ship The ship"
  oak = "\"The oak\" (0:05.00, pace 10)"
  expect_refused("length 0:20\n{cues}", [
    "\"The mill\" (0:10.00, pace 5) needs backward travel from {oak}",
    "\"The ship\" (0:15.00, pace 500) needs too much speed: from {oak}, "
      + "at up to 6 paces a second, the scroll only reaches pace 70 by then",
  ])
}

test "a cue that's too far to reach before its pause is refused" with scenarios {
  expect_refused("length 0:30\ntop-speed 2\npause 0:10 to 0:20\ncue 0:12 17 far mill Mill\n", [
    "\"Mill\" (0:12.00, pace 17) needs too much speed: from the start, "
      + "at up to 2 paces a second, the scroll only reaches pace 16 by then",
  ])
}

test "a cue that's too near to slow down for is refused" with scenarios {
  expect_refused("length 1:00\ncue 0:10 54 far mill Mill\ncue 0:10.4 55 near well Well\n", [
    "\"Well\" (0:10.40, pace 55) needs backward travel: from \"Mill\" (0:10.00, pace 54), "
      + "the scroll can't slow down in time, and runs on to pace 56",
  ])
}

test "a sign beyond the scroll's end is refused" with scenarios {
  expect_refused(coast.replace("sign 44", "sign 45"), [
    "the sign \"Land's End\" (pace 45) is beyond the end: the scroll only reaches pace 44",
  ])
}

test "a landmark that another would cover is refused" with scenarios {
  expect_refused("length 0:20\ncue 0:10 20 far mill A\ncue 0:11 22 near oak B", [
    "\"A\" (0:10.00, pace 20) would be covered by \"B\" (0:11.00, pace 22): move them further apart",
  ])
}

test "a landmark that a sign would cover is refused" with scenarios {
  expect_refused("length 0:20\ncue 0:10 20 middle inn The Crown\nsign 22 | Ale", [
    "\"The Crown\" (0:10.00, pace 20) would be covered by the sign \"Ale\" (pace 22): "
      + "move them further apart",
  ])
}

test "rehearse refuses a sheet for trouble outside the passage, before any wrong argument"
    with scenarios {
  text =
    "length 1:00\nline 0:02 | Away\ncue 0:10 20 near well Well\ncue 0:50 10 middle mill Backmill\n"
  arguments =
    each("0:00 0:10 out.svg", "Chorus 9:00 out.svg", "0:10 0:00 out.svg", "0:00 0:10 song")
  with_sheet(text, () => {
    expect run_command("rehearse song {arguments}") == CommandResult {
      exit_code: 1,
      stderr: "scroll: \"Backmill\" (0:50.00, pace 10) needs backward travel from \"Well\" (0:10.00, pace 20)\n",
    }

    expect read_file("out.svg") is none and read_file("song") == text
  })
}

// A wrong argument or trouble with a file, which exits with 2.

test "a missing sheet exits with 2, and --help prints the usage" with scenarios {
  with_sheet(walk, () => {
    expect run_command("plan x")
      == CommandResult { exit_code: 2, stderr: "scroll: \"x\": no such file or folder\n" }
    expect run_command("plan").exit_code == 2
    expect run_command("--help").stdout.contains("usage")
  })
}

test "paint saves nothing over its own sheet, and needs a folder" with scenarios {
  with_sheet(walk, () => {
    write_file("strip-5-road.svg", walk)
    expect run_command("paint strip-5-road.svg .") == CommandResult {
      exit_code: 2,
      stderr: "scroll: a picture would be saved over the cue sheet\n",
    }

    expect read_file("strip-5-road.svg") == walk and read_file("sky.svg") is none

    write_file("notes", "not a folder")
    expect run_command("paint song notes").exit_code == 2
  })
}

test "still prints nothing for a wrong time" with scenarios {
  (time, message) = each(
    ("0:20.04", "the song ends at 0:20.00"),
    ("0:20.02", "the song ends at 0:20.00"),
    ("5", "\"5\" isn't a time like 1:05"),
  )

  with_sheet(walk, () => {
    expect run_command("still song {time}")
      == CommandResult { exit_code: 2, stderr: "scroll: {message}\n" }
  })
}

test "rehearse saves and lists nothing for a wrong argument" with scenarios {
  (arguments, message) = each(
    ("One Chorus out.svg", "\"Chorus\" isn't one of the sheet's verses, or a time like 1:05"),
    ("One 1:01 out.svg", "1:01.00 comes after the song ends at 1:00.00"),
    ("Two One out.svg", "the passage would end at 0:19.96, before it starts at 0:20.00"),
    ("One Two ./song", "the rehearsal would be saved over the cue sheet"),
    ("One Two no/out.svg", "\"no/out.svg\": no such file or folder"),
  )

  with_sheet(ferry, () => {
    expect run_command("rehearse song {arguments}")
      == CommandResult { exit_code: 2, stderr: "scroll: {message}\n" }
    expect read_file("out.svg") is none and read_file("song") == ferry
  })
}
