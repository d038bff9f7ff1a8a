# Reviews

## 2027-01-09, after signs (2457ef9)
Two small bugs, both in what's printed. I found no wrong picture or cranking, no panic and no lost data.

### Tried
- 8,000 random sheets with tight cues, overlapping pauses, stretches, signs and extreme seeds. In
  each of the 4,901 that were painted, scroll.svg kept its gears, cues, pauses, top speed and easing
  on every frame. The rest were refused for cranking, cover or a sign beyond the end.
- Markup, control characters, emoji, Cyrillic and right-to-left text as titles, names, lines and
  signs. CR LF, a byte-order mark, Latin-1, a sheet given twice over, and an SVG as the sheet.
- Verses named like paths and options, a piped sheet, saving over the sheet through symbolic and
  hard links, and four runs painting one folder at once.
- Stills in Chromium, up to the end of a two-hour song at top speed, which paints in under 4 s.

### Bugs
**1. When two landmarks cover a third, only one of them is named.**

    length 1:00
    cue 0:18 26 near church Church
    cue 0:20 30 far castle Keep
    cue 0:22 34 near mill Mill

`plan` and `paint` should name the mill as well as the church. Each covers the keep on its cue, and
NOTES.md says "If a landmark or a sign would cover a landmark on its cue, both are named." They exit
with 1, and print only that "Keep" would be covered by "Church". Move the church to `0:12 18`, and
the sheet is refused again, now for "Mill".

**2. A tab between words is printed as a broken character.** Here `<TAB>` stands for one tab.

    length 1:00
    line 0:20 | And<TAB>so to bed
    sign 30 | Carlisle<TAB>2 miles

`plan` and `rehearse` should print a gap there. The sheet is accepted, a tab separates words
elsewhere on a line, and the pictures keep it as white space. `plan` prints `line: And�so to bed`
and `sign: Carlisle�2 miles`, with U+FFFD. `rehearse SHEET 0:00 1:00 FILE` does the same to the
line, and to a cue's line.

### For the owner to decide
These aren't bugs, but each could hurt a user.
- **A tree can hide a sign for a whole pause, with no warning.** With `length 0:30`, `seed 13`,
  `forest 0 to 60`, `sign 40 | Carlisle` and `pause 0:20.68 to 0:30`, the song ends on nine seconds
  of a sign that can't be read. Five of seeds 1 to 40 hide much of the word. The ticket lets the verge
  *pass* in front. Should it be cleared where the scroll rests?
- **Long signs can't be read.** "Newcastle upon Tyne 58 miles" is set at 9.6 pixels, and the 58
  letters of Llanfairpwll's full name at 4.5, on a board with room for two rows.
- **One mistyped distance gets the good cues blamed.** With cues at `0:10 50` (meant as 5), `0:20 20`,
  `0:30 35` and `0:40 48`, the last three are refused. Each message does name the first as well.
- **The timetable can show a distance that a sign may not have.** `length 0:30.48` and `top-speed 4`
  end at pace "59.0", but `sign 59 | X` is refused, since "the scroll only reaches pace 58".
- **The last two cues set the pace for the rest of the song.** With cues at `0:10 20`, `0:20 40` and
  `0:21 46`, a song of 1:00 races on at the top speed for its last 39 seconds.
- **A stop without a pause isn't always brief,** as NOTES.md has it. With cues at `0:10 10`, `0:20 16`
  and `0:22 28`, the scroll stands from 0:12 to 0:18. The cues leave it little choice, but the
  timetable has no row for the stop.
- **A `paint` that fails leaves two landscapes in one folder.** With a new seed and a third strip that
  couldn't be saved, it exited with 2, and left a new animation and two new strips beside three old ones.
- **A still holds the whole landscape,** as a rehearsal does. One from the two-hour song was 156 MB,
  and took Chromium over two minutes to show. One from a 20-minute song took under two seconds.

## 2027-01-09, a second look at the same code (183c49f)
One more small bug, in reading the sheet. The two above are still there. I found no wrong cranking,
no misplaced landmark, no panic and no lost data.

### Tried
- 12,000 sheets built from a known cranking that keeps to the very edge of the limits. None was
  refused for its speed or direction. I then added impossible cues, and moved each to the pace that
  its refusal names and one beyond. No message understated what the crank can do.
- 3,000 random sheets with verses, lines, count-ins and stretches. The 1,931 rehearsals matched a
  separate model on every frame (window, caption, time, prompt and count), and so did their lists.
  The rest were a refused sheet and passages that ran backward. Timing marks matched the animation,
  and shuffling a sheet's lines changed no picture.
- Playing in Chromium in real time, and 180 cues of a two-hour song with its scenery taken out. Each
  was within a quarter of a pixel of the middle, under its own caption.
- 14,000 different characters in a line, Unicode spaces and line breaks, the widths of real place
  names on signs, every pair of landmarks 10 to 14 paces apart, odd output paths, and a full
  standard output.

### Bug
**A sign or a line with no words is accepted if its blank is a Unicode space.** Here `<NBSP>` stands
for one no-break space, U+00A0, as in text pasted from a web page.

    length 1:00
    sign 30 | <NBSP>

It should exit with 1, as it does for a plain space, since the ticket makes missing words a mistake.
`plan` exits with 0 and prints an empty `sign:` row, and `paint` saves a blank board. `plan` also
accepts a sign of U+3000, the space of a Japanese keyboard, and `line 0:10 | <NBSP>`. With
`cue 0:10 20 near well The well |<NBSP>`, `rehearse` lists a blank caption. It should list "The well",
since NOTES.md makes a caption "a cue's line or else its name".

### For the owner to decide
These aren't bugs, but each could hurt a user.
- **A long song plays jerkily, and so does a short rehearsal of it.** In Chromium with no GPU, a
  forest at 2 paces a second drew 28 to 46 frames a second for a 4-minute song, about 20 for 10
  minutes, and 7 for 30 minutes. A 20-second rehearsal of that last one drew 7 too. So a cue's own
  frame may never be drawn. The Lantern Road drew 60.
- **A small edit repaints scenery elsewhere, with the same seed.** In The Lantern Road, starting the
  forest at 23 and not 22 changes most of the scenery on the middle, road and verge strips. Moving
  the bridge by one pace changes 66 of the 118 props on the near strip. Someone who has begun to
  build the scroll can't reprint just the part that was edited.
- **A cue can be lost without a word after an odd line break.** A lone CR, or U+2028, doesn't end a
  line. If one comes between `# Verse one` and `cue 0:10 20 near well Well`, the cue is part of the
  comment, and `plan` exits with 0 and no well.
- **A refusal never mentions the pause that causes it.** With `pause 0:10 to 0:20` and cues at
  `0:12 20` and `0:18 30`, the second "needs too much speed", even at `top-speed 20`.
- **Two refusals can point at each other.** After a cue at `0:10 54`, one at `0:10.1 54` "runs on to
  pace 55", and at 55 it "only reaches pace 54". No whole pace fits, but neither message says so.
- **A `#` after a cue or a line is shown to the audience.** `line 0:20 | Home # softly` is accepted,
  with the remark among its words. README.md shows a comment, but doesn't say that it needs its own line.
- **The animation doesn't grow to fill the screen.** At 1920 by 1080 it's 960 pixels wide, in the top
  left corner of a white page.
- **A real scroll has no walker.** She's in neither sky.svg nor a strip, and README.md doesn't tell a
  builder where she stands.
- **A timing mark's line can run through an earlier label.** It does twice on The Lantern Road's
  road strip, at 0:33 and 1:05. I could still read the crossed labels that I looked at.
