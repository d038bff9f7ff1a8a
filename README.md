# Layered Landscape Scroll

Paints a landscape that rolls past while a ballad is sung, so that each landmark passes the walker
on its line of the song. It writes an animated SVG, and the long strips for building a real scroll.

    stet release -o out/scroll
    out/scroll plan examples/lantern-road.txt                      # check it, and print the cranking
    out/scroll paint examples/lantern-road.txt tmp/lantern         # save the pictures
    out/scroll still examples/lantern-road.txt 0:48 > tmp/bridge.svg

Open tmp/lantern/scroll.svg in a browser, and it plays once from the start. Beside it are sky.svg,
which stays still, and six strips, numbered from the back. Each has its timings in a margin. Print
them all at one scale, for a window as wide as the sky, and gear them 3 : 8 : 14 : 22 : 30 : 42.
Those are the pixels that each moves for one pace.

It exits with 1 if the sheet is refused, and with 2 for a wrong argument or trouble with a file.

## The cue sheet

    # Lines can come in any order. Only the length is required.
    title The Lantern Road
    length 0:40
    seed 7
    top-speed 6

    forest 22 to 62
    cue 0:06 10 near cottage Mother's door | I left my mother's door at dawn
    pause 0:10 to 0:13
    cue 0:25 44 far castle The keep

| Line | Meaning |
|-|-|
| `cue TIME PACES LAYER PICTURE NAME` | A landmark, so many paces from the start. Its line of the song may follow a `\|`. |
| `pause TIME to TIME` | The scroll stands still. |
| `forest PACES to PACES` | A stretch of country, which may also be `town` or `shore`. The rest is `meadow`. |
| `length TIME` | How long the song is, up to 120:00. |
| `top-speed N` | The fastest cranking, from 1 to 20 paces a second. It's 6 if left out, and a stroll is 2. |
| `seed N` | Chooses the hills, trees and houses. |

A time is written 1:05 or 1:05.5, and goes to the nearest of 25 frames a second. A layer is `near`,
`middle` or `far`. The pictures are `oak`, `stones`, `well`, `gallows`, `cottage`, `inn`, `mill`,
`church`, `castle`, `lighthouse`, `bridge` and `ship`. Ten paces between landmarks is usually room
enough.

A cue is refused, by name, if it needs backward travel or too much speed, or if another landmark
would cover it.

## What's proved, checked and tested

**Proved,** of the scene that the pictures are drawn from:
- Every landmark is on its layer, and in the middle of the window when the crank is at its distance.
- No tree, house, other prop, other landmark or nearer hill overlaps it then.
- Whenever the crank turns, every layer moves, and a nearer one moves more than a farther one.
- `paint` saves no picture unless the sheet was accepted.

**Checked on every run,** which stops rather than paint a wrong scroll: the crank is at each
landmark's distance on its cue frame, never turns backward or exceeds the top speed, is still in
each pause, and takes at least two seconds between rest and the top speed.

**Only tested:**
- That the SVG shows that scene. The tests read it back, and measure centering, cover and speeds.
- That a cue is refused for its speed or direction only if no cranking could meet it. This is
  compared with an exhaustive search on small journeys.
- That each picture is balanced about its middle, that the walker is too short to hide a landmark,
  and that the strips match the animation.
- Reading the sheet, the messages, and that a seed always paints the same landscape.
