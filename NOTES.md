# Notes

## Open questions about the spec
- **Is a landmark's "distance" along the road, or away from it?** It's taken as along the road, in
  paces from the start, since only that can call for backward travel or too much speed. How far off
  it stands is given separately, as its layer.
- **What speed is excessive?** The spec gives no number, so the sheet may set one. It's 6 paces a
  second otherwise. "Smooth" is taken to mean that the crank needs two seconds to go between rest
  and that speed.
- **What if one landmark would cover another on its cue?** Neither can move without missing its
  cue, and neither should be dropped, so the sheet is refused and both are named.
- **May the scroll stop where there's no pause?** It may, briefly, when tight cues make it lose time
  next to a fast stretch. The plan keeps the limits, but isn't the gentlest one possible.
- **What holds up the clouds on a real scroll?** They and the gulls are on the peaks' strip, above
  its skyline, so they're lost if it's cut out and not printed on film. They could go on the sky
  instead, where they wouldn't move.
- **Is there any sound?** No. The singer makes it.

## Rules that must always hold
1. Each landmark is in the middle of the window on the very frame of its cue.
2. Nothing stands in front of a landmark on its cue: no tree, house, hill, water, walker or other
   landmark.
3. Whenever the scroll turns, a nearer layer moves faster than a farther one.
4. The crank never turns backward, goes over the top speed or jerks, and it's still in each pause.
5. A cue that can't be met is reported by name, and nothing is saved. A song that can be cranked is
   never refused for its speed.
6. The strips show the same landscape as the animation, for the whole song, and each timing mark is
   where the window's middle is at that time. The same sheet always paints the same pictures.

## Other rules that a user would notice
- The scroll starts at pace 0, and is at rest on the first frame and the last.
- The animation stays on its last frame when the song ends.
- After the last cue it keeps its pace until the song ends. A pause to the end holds that landmark.
  With no pace to keep, it strolls.
- A cue may fall in a pause, and pauses may overlap. Stretches may not.
- Cues on one frame or in one pause are cranked as if they were one.
- Cues are judged in order of time. One that's refused is left out when the later ones are judged.
  Of two on one frame, the one with fewer paces is judged first.
- Mistakes in the sheet are reported first, then the cranking, and then landmarks that cover others.
- Cover is judged by the box around each picture, so two that only nearly touch may be refused.
- A stretch that starts at pace 0 runs to the strip's left edge. The last stretch runs to the right
  edge if the journey ends in it.
- A ship or a bridge on dry land gets a pond. Any other landmark on the shore gets an island.
- Waters within 80 pixels of each other on a strip are joined. So ten paces of town between two
  shores show on the nearer strips, and not on the far one.
- A caption is the cue's line, or else its name. It appears on the cue and stays until the next.
- The road's strip is marked with every cue and pause, and the others with their own landmarks.
  A label takes the first row with room, and all six margins grow if one needs more than three rows.
- A caption or a label that would run off its picture is set smaller.
- `paint` replaces its eight files one at a time, and leaves the rest of the folder alone. After a
  full disk or a crash, some may be from the run before.
- The spec gives no limits. A song may last two hours and a distance may be a million paces, so
  that a typing slip can't use up the memory.
