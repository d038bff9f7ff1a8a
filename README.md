# Layered Landscape Scroll

This program paints a landscape that rolls past while a ballad is sung. You list the song's
landmarks and their times in a cue sheet. It plans how fast to crank the scroll, so that each
landmark passes a walker in the middle of the window on its line of the song. It then saves an
animated SVG, and the long strips for building a real scroll.

## Painting a scroll

Run these in the project's folder. The first builds the program, the second checks an example and
prints a timetable for the crank, and the third saves its pictures.

    stet release -o out/scroll
    out/scroll plan examples/lantern-road.txt
    out/scroll paint examples/lantern-road.txt tmp/lantern

Open tmp/lantern/scroll.svg in a browser. It counts in if the sheet asks it to, plays once, and stays
on its last frame. You can also print the picture at one moment, or save one passage to rehearse.

    out/scroll still examples/lantern-road.txt 0:48 > tmp/bridge.svg
    out/scroll rehearse examples/ferry.txt Two "Last verse" tmp/ending.svg

A long song is heavy for a browser to play, and may move jerkily. So is even a short rehearsal of it,
since that file holds the whole landscape too.

The program exits with 1 if the sheet is refused, and with 2 for a wrong argument or trouble with a
file.

## The cue sheet

    # Lines can come in any order. Only the length is required.
    title The Lantern Road
    length 0:40
    seed 7
    top-speed 6

    forest 22 to 62
    cue 0:06 10 near cottage Mother's door | I left my mother's door at dawn
    pause 0:10 to 0:13
    cue 0:25 44 far castle The keep

| Line | Meaning |
|-|-|
| `cue TIME PACES LAYER PICTURE NAME` | A landmark, so many paces from the start. Its line of the song may follow a `\|`. |
| `line TIME \| WORDS` | A sung line with no landmark. It's a caption, as a cue's line is. |
| `verse TIME NAME` | A verse, which lasts until the next. It's marked on the road's strip. Its name and its time are its own, and its name can't read as a time. |
| `sign PACES \| WORDS` | A signpost behind the track, in the middle of the window at that distance. It has no time of its own, and the timetable lists it when the crank gets there. |
| `pause TIME to TIME` | The scroll stands still. |
| `forest PACES to PACES` | A stretch of country, which may also be `town` or `shore`. The rest is `meadow`. |
| `length TIME` | How long the song is, up to 120:00. |
| `count-in SECONDS` | How long the animation holds its first frame, under the title and a countdown. It's from 0 to 30, and 0 if left out. No other time includes it. |
| `top-speed N` | The fastest cranking, from 1 to 20 paces a second. It's 6 if left out, and a stroll is 2. |
| `seed N` | Chooses the hills, trees and houses. |

A comment starts with `#`, and needs a line of its own. Later in a line, a `#` is read like any other
character, so the audience would see all of `line 0:20 | Home # softly`.

A line ends at LF, CR, U+000B, U+000C, U+0085, U+2028 or U+2029, and CR LF is one ending. The line
numbers in messages count them all. Each tab or Unicode space, such as U+00A0 or U+3000, reads as one
plain space.

A time is written 1:05 or 1:05.5, and goes to the nearest of 25 frames a second. A layer is `near`,
`middle` or `far`. The pictures are `oak`, `stones`, `well`, `gallows`, `cottage`, `inn`, `mill`,
`church`, `castle`, `lighthouse`, `bridge` and `ship`. Ten paces between landmarks is usually room
enough.

A cue is refused, by name, if it needs backward travel or too much speed, or if another landmark
or a sign would cover it. The refusal names everything that would.

The same sheet always paints the same pictures. But a small edit to a cue or a stretch may repaint
scenery elsewhere, even with the same seed.

### Signs

Signs have to be at least seven paces apart, and no further along than the scroll goes. A sign is
tall enough to cover a near or middle landmark on its cue, and then the sheet is refused and both are
named. Seven paces between them is always enough, and a far landmark needs none. So to name a town
as its church goes by, put the church on the far layer. examples/carlisle.txt has signs.

A sign's words have 164 pixels across its board. They're set at up to 24 pixels on one row, or at up
to 15 on two, broken at a space, if that makes them larger. A sign that would be under 10 pixels is
refused as too long. Roughly 50 letters fit, counting the spaces. A row holds about 27 small letters,
16 capitals or 13 Japanese characters, and a word is never split.

Whatever would cover a sign's board is cleared from the verge: when the crank is at the sign's
distance, during a pause, and on the song's first frame and its last. At other times the verge may
pass in front.

## Rehearsing

`rehearse SHEET FROM TO FILE` saves one passage as an animated SVG. FROM and TO are each a time or a
verse's exact name, and both are included. A verse means its first frame as FROM, and its last as TO.

It always counts in, for the sheet's count-in or else four seconds, while the window plays the
seconds before FROM. Then it plays as the performance does, and stays on TO.

Under the caption is a prompter. It shows the song's time from FROM on, and the next caption that's
due in the passage, with the seconds until then.

It prints a row for each caption that's due in the passage: its time in the song, its time from
opening the file, and its words.

## Building a real scroll

Beside scroll.svg, `paint` saves sky.svg, which stays still, and six strips. From the back, they're
the peaks, the far, middle and near layers, the road and the verge. Each has its timings in a margin.
Settle the sheet before you print any, since an edit may change them all.

- Print them all at one scale, for a window as wide as the sky.
- Gear them 3 : 8 : 14 : 22 : 30 : 42. Those are the pixels that each moves for one pace.
- Print the peaks on clear film. The clouds and gulls float above that strip's skyline, so they're
  lost if it's cut out of paper.
- Make the walker yourself, since she's on no strip. She's 75 pixels tall, and stands in the middle of
  the window with her feet 502 pixels down, between the road and the verge.

## What's proved and what's only tested

The proofs are about where things are placed and when they're shown. Reading the sheet and writing
the SVG are only tested, and no proof rules out a crash.

### Proved
- **Landmarks.** Each is on its layer, and is in the middle of the window when the crank is at its
  distance. No other landmark, sign or scenery on its layer or a nearer one overlaps it then. Nearer
  hills and waterlines, the track and the walker's body are all lower than its base.
- **Signs.** Each is on the road's layer, and is in the middle of the window at its distance. The
  crank gets that far, and the sign's time is the first frame on which it has. No scenery on the verge
  overlaps its board in the window at that distance, in a pause, or on the song's first or last frame.
- **Scenery** is cleared only if its box would cover a landmark or a board in those ways.
- **Layers.** Each has one strip, in order from the back, which lasts the whole song. Whenever the
  crank turns they all move, and a nearer one moves more.
- **Cranking.** A song is refused for its speed or direction only if no cranking could keep the rules
  below. Lines, verses, signs and the count-in change neither the cranking nor those refusals.
- **Other refusals.** A sheet is refused for a sign beyond the end only if the planned cranking stops
  short of one. It's refused for cover only if a landmark's box meets that of a landmark or sign that
  isn't behind it on its cue, though the pictures may not touch. Each such pair gets a message.
- **Saving.** `paint` makes no folder and saves nothing unless the sheet was accepted. `rehearse`
  judges the sheet before FROM and TO. It saves only if all three were accepted and FILE was found not
  to be the sheet, and lists nothing until it has saved.
- **Rehearsals.** The window has the performance's frame at each moment of the song, in the count-in
  too. It holds the first frame before 0:00, and stays on TO. Each caption in the passage is prompted
  from when the one before it appears until its own frame. A countdown has one number on each frame,
  which is the seconds left, rounded up.

### Checked on every run
The crank starts at rest at pace 0, and is at each landmark's distance on its cue frame. It never
turns backward or exceeds the top speed, is still in each pause and at the end, and takes at least two
seconds between rest and the top speed. If a plan broke one of these rules, the program would stop
rather than paint a wrong scroll.

### Only tested
- **The sheet and the reports.** Tests cover reading the sheet with any line endings and spaces, the
  gap between signs, where a verse ends, how captions are made, and all that's printed, such as the
  names in a message and a sign's time in the timetable.
- **The plan.** Tests check that it never breaks the crank's rules, keeps a steady pace where it can,
  and blames the same cues as an exhaustive search does on small journeys.
- **The landscape.** Tests check that landmarks have the right pictures, that ships are in water and
  that stretches are in place. Lines, verses, signs and the count-in leave it alone but for what a
  sign clears, and only signs among them cause a refusal for cover. A seed always paints the same
  landscape, and one song with no signs is compared with digests of its earlier pictures.
- **The SVG.** A small viewer (src/viewer.tests) checks that the animation, stills, strips and
  rehearsals show what was planned. That includes each layer's place on every frame, and the timing
  marks, captions and prompts. It also checks that landmarks and boards are painted where the proofs
  take them to be, with nothing over them.
- **Lettering.** Words fit their pictures and don't overlap, and a sign's are as large as its board
  allows. That's measured in Times, so a much wider font may not fit.
- **A real browser.** test/browser.sh plays the examples and a rehearsal in Chromium, if that's
  installed. No other has been tried, and that an inn looks like an inn is only checked by eye.
