# Layered Landscape Scroll

Paints a landscape that rolls past while a ballad is sung, so that each landmark passes the walker
on its line of the song. It writes an animated SVG, and the long strips for building a real scroll.

    stet release -o out/scroll
    out/scroll plan examples/lantern-road.txt                      # check it, and print the cranking
    out/scroll paint examples/lantern-road.txt tmp/lantern         # save the pictures
    out/scroll still examples/lantern-road.txt 0:48 > tmp/bridge.svg
    out/scroll rehearse examples/ferry.txt Two "Last verse" tmp/ending.svg

Open tmp/lantern/scroll.svg in a browser, and it counts in and plays once. Beside it are sky.svg,
which stays still, and six strips, numbered from the back. Each has its timings in a margin. Print
them all at one scale, for a window as wide as the sky, and gear them 3 : 8 : 14 : 22 : 30 : 42.
Those are the pixels that each moves for one pace. The clouds and gulls float above the skyline of
the peaks' strip, so print that one on clear film. If it's cut out of paper, they're lost.

It exits with 1 if the sheet is refused, and with 2 for a wrong argument or trouble with a file.

## The cue sheet

    # Lines can come in any order. Only the length is required.
    title The Lantern Road
    length 0:40
    seed 7
    top-speed 6

    forest 22 to 62
    cue 0:06 10 near cottage Mother's door | I left my mother's door at dawn
    pause 0:10 to 0:13
    cue 0:25 44 far castle The keep

| Line | Meaning |
|-|-|
| `cue TIME PACES LAYER PICTURE NAME` | A landmark, so many paces from the start. Its line of the song may follow a `\|`. |
| `line TIME \| WORDS` | A sung line with no landmark. It's a caption, as a cue's line is. |
| `verse TIME NAME` | A verse, which lasts until the next. It's marked on the road's strip. Its name and its time are its own, and its name can't read as a time. |
| `sign PACES \| WORDS` | A signpost behind the track, in the middle of the window at that distance. It has no time of its own, and the timetable lists it when the crank gets there. |
| `pause TIME to TIME` | The scroll stands still. |
| `forest PACES to PACES` | A stretch of country, which may also be `town` or `shore`. The rest is `meadow`. |
| `length TIME` | How long the song is, up to 120:00. |
| `count-in SECONDS` | How long the animation holds its first frame, under the title and a countdown. It's from 0 to 30, and 0 if left out. No other time includes it. |
| `top-speed N` | The fastest cranking, from 1 to 20 paces a second. It's 6 if left out, and a stroll is 2. |
| `seed N` | Chooses the hills, trees and houses. |

A line ends at LF, CR, U+000B, U+000C, U+0085, U+2028 or U+2029, and CR LF is one ending. The line
numbers in messages count them all. Each tab or Unicode space, such as U+00A0 or U+3000, reads as one
plain space.

A time is written 1:05 or 1:05.5, and goes to the nearest of 25 frames a second. A layer is `near`,
`middle` or `far`. The pictures are `oak`, `stones`, `well`, `gallows`, `cottage`, `inn`, `mill`,
`church`, `castle`, `lighthouse`, `bridge` and `ship`. Ten paces between landmarks is usually room
enough.

A cue is refused, by name, if it needs backward travel or too much speed, or if another landmark
or a sign would cover it. The refusal names everything that would.

Signs have to be at least seven paces apart, and no further along than the scroll goes. A sign is
tall enough to cover a near or middle landmark on its cue, and then the sheet is refused and both are
named. Seven paces between them is always enough, and a far landmark needs none. So to name a town
as its church goes by, put the church on the far layer. examples/carlisle.txt has signs.

A sign's words have 164 pixels across its board. They're set at up to 24 pixels on one row, or at up
to 15 on two, broken at a space, if that makes them larger. A sign that would be under 10 pixels is
refused as too long. Roughly 50 letters fit, counting the spaces. A row holds about 27 small letters,
16 capitals or 13 Japanese characters, and a word is never split.

Whatever would hide a sign's board is cleared from the verge: when the crank is at the sign's
distance, during a pause, and on the song's first frame and its last. At other times the verge may
pass in front.

## Rehearsing

`rehearse SHEET FROM TO FILE` saves one passage as an animated SVG. FROM and TO are each a time or a
verse's exact name, and both are included. A verse means its first frame as FROM, and its last as TO.

It always counts in, for the sheet's count-in or else four seconds, while the window plays the
seconds before FROM. Then it plays as the performance does, and stays on TO.

Under the caption is a prompter. It shows the song's time from FROM on, and the next caption that's
due in the passage, with the seconds until then.

It prints a row for each caption that's due in the passage: its time in the song, its time from
opening the file, and its words.

## What's proved, checked and tested

The proofs start from the sheet once it has been read. They cover where things are placed and when
they're shown, and not the SVG that's written from that. Reading the sheet and writing the SVG are
only tested. No proof rules out a crash.

**Proved,** of where things are placed:
- Every landmark is on its layer, and stands in the middle of the window when the crank is at its
  distance. That the crank is there on its cue is checked on every run, as below.
- At that moment no other landmark, sign, tree, house or other scenery on its layer or a nearer one
  overlaps it.
- Nearer hills, nearer waterlines, the track and the walker's body are all lower than its base.
- Every sign is on the road's layer, and stands in the middle of the window when the crank is at its
  distance. The crank always gets that far.
- No tree or other scenery on the verge overlaps a sign's board in the window at that distance,
  during a pause, or on the song's first frame or its last. That the board is painted where the proof
  takes it to be is only tested.
- There's one strip for each layer, in order from the back, and none runs out before the song ends.
- Whenever the crank turns, every layer moves, and a nearer one moves more than a farther one.

**Proved,** of what's refused or left out:
- A song is refused for its speed or direction only if no cranking could keep all the crank's rules,
  which are listed below.
- A sheet is refused for cover only if the box around a landmark meets the box around something that
  isn't behind it on its cue. The pictures themselves may not touch.
- That refusal has a message for every landmark or sign that would cover a landmark on its cue.
  That the message gives both their names is only tested.
- Scenery is cleared away only if its box meets a landmark's in that way, or meets a sign's board in
  the window at one of the moments above.
- A sheet is refused for a sign beyond the end only if the planned cranking stops short of one.
- `paint` makes no folder and saves no picture unless the sheet was accepted.
- `rehearse` judges the sheet before FROM and TO. It saves nothing unless all three were accepted and
  FILE was found not to be the sheet, and lists nothing until it has saved.

**Proved,** of when things are shown:
- A rehearsal's window shows the same frame as the performance at each moment of the song, during
  its count-in too. It holds the first frame for any time before 0:00, and stays on TO at the end.
- Each caption in the passage is prompted, from when the one before it appears until the very frame
  on which it's the caption itself. Making captions from the cues and lines is only tested.
- A countdown has one number on each frame, which is the seconds left, rounded up.
- Lines, verses, signs and the count-in never change the cranking, or which cues are refused for
  their speed or direction. That they leave the landscape alone, but for what a sign clears, is only
  tested, and so is that only signs among them can get a sheet refused for cover.
- A sign's time is the first frame on which the crank has reached it. That its row in the timetable
  shows that time is only tested.

**Checked on every run** are the crank's rules. It starts at rest at pace 0, is at each landmark's
distance on its cue frame, never turns backward or exceeds the top speed, is still in each pause and
at the end, and takes at least two seconds between rest and the top speed. If a plan broke one, the
program would stop rather than paint a wrong scroll. That no plan ever does is only tested.

**Only tested:**
- That the SVG shows what was planned. The tests play it in a small viewer of their own
  (src/viewer.tests), which refuses any markup that it doesn't know.
  - On its cue, each landmark is centered and nothing is painted over it, be it scenery, a hill,
    water, the walker or the caption. That's tried for every picture, layer and country.
  - On every frame, each layer is where the crank puts it, and it stays there when the song ends.
  - A sign has its size, and is centered at its distance in the animation, a still and a rehearsal,
    and at that place on the road's strip. It's over the road's scenery and behind the walker, with
    its words above her. Signs add nothing else to a picture.
  - Nothing is painted over a sign's board at its distance, in a pause or at either end of the song.
  - A sign's words are as large as one or two centered rows allow, and at least 10 pixels, or else
    the sheet is refused.
  - Stills match the animation, and captions come on time and can be read.
  - On every frame of a rehearsal, the window matches the performance's, and the caption, the time,
    the prompt and its count are as the sheet says. A count-in has only the title and its count.
  - Each strip matches its layer and is long enough, and each timing mark is where the window's
    middle is at that time.
  - Captions, prompts, labels and signs fit their pictures, and none is printed over another. That's
    measured with the widths of Times, so a much wider font may not fit.
- That a real browser agrees. test/browser.sh plays the examples and a rehearsal in Chromium, and is
  skipped if that isn't installed. No other browser has been tried.
- Which cues a refusal for speed or direction names. That's compared with an exhaustive search on
  small journeys.
- That the crank keeps a steady pace where it can. The limits alone would let it stop and start.
- That each landmark has the picture that its cue names, balanced about its base and inside the
  window, that ships are in water and the rest on land, and that forests, towns and shores are where
  the sheet puts them. That an inn looks like an inn is only checked by eye.
- That a sheet with no signs gives the same pictures and timetable as before there were any. That's
  tried on one song, against digests from the older program.
- Reading the sheet, the gap between signs, where a verse ends, the messages, what's printed, and
  that a seed always paints the same landscape.
- That a sheet reads the same whichever line endings and spaces it's typed with.
