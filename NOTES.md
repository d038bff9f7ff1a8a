# Notes

## Open questions about the spec
None.

## Rules that must always hold
1. Each landmark is in the middle of the window on the very frame of its cue.
2. A sign is in the middle of the window when the crank is at its distance, and is at that same
   place on the road's strip.
3. Nothing covers a landmark on its cue: no tree, house, hill, water, walker, sign or other landmark.
   No scenery covers a sign's board in the window when the crank is at the sign's distance, during a
   pause, or on the song's first frame or its last. Scenery that would do either is cleared, and
   nothing else is cleared or moved. If signs or landmarks would cover a landmark, the sheet is
   refused, and each such pair is named.
4. Whenever the scroll turns, a nearer layer moves faster than a farther one.
5. The crank never turns backward, goes over the top speed or jerks, and it's still in each pause.
6. A cue that can't be met is reported by name, and nothing is saved. A song that can be cranked is
   never refused for its speed.
7. Lines, verses, signs and the count-in never change the cranking. Apart from what rule 3 clears or
   refuses for a sign, they never change the landscape or which cues are refused.
8. The strips show the same landscape as the animation, for the whole song, and each timing mark is
   where the window's middle is at that time.
9. The same sheet always gives the same answers and pictures, whichever line endings and spaces it's
   typed with.
10. On every frame, a rehearsal's window shows exactly what the performance shows at that moment of
    the song.
11. The prompter's count runs out on the very frame that its words become the caption.
12. A sign's words fit its board at 10 pixels or more, or else the sheet is refused.

## Other rules that a user would notice

### The sheet and its refusals
- A cue may fall in a pause, and pauses may overlap. Stretches may not. Two signs may have the same
  words.
- A distance may be up to a million paces. The spec gives no limits, so that one and the song's two
  hours are only there so that a typing slip can't use up the memory.
- A character with no width, such as U+200B, isn't a space, and is kept as it's typed.
- Mistakes in the sheet are reported first, then the cranking, then signs beyond the scroll's end,
  and then landmarks that are covered.
- Cues are judged in order of time. One that's refused is left out when the later ones are judged.
  Of two on one frame, the one with fewer paces is judged first.

### Cranking
- The scroll may stop, or all but stop, where there's no pause, when tight cues make it lose time
  next to a fast stretch. That can last a while: with cues at `0:10 10`, `0:20 16` and `0:22 28`, it
  all but stands for over five seconds. The plan keeps the limits, but isn't the gentlest one
  possible.
- After the last cue it keeps its pace until the song ends. A pause to the end holds that landmark.
  With no pace to keep, it strolls.
- Cues on one frame or in one pause are cranked as if they were one.
- On one frame, the timetable's order is start, verse, cues, lines, signs, pauses, end. If there's a
  count-in, its length is the last line.

### The landscape and its signs
- A stretch that starts at pace 0 runs to the strip's left edge. The last stretch runs to the right
  edge if the journey ends in it.
- A ship or a bridge on dry land gets a pond. Any other landmark on the shore gets an island.
- Waters within 80 pixels of each other on a strip are joined. So ten paces of town between two
  shores show on the nearer strips, and not on the far one.
- Scenery may cover a sign's post at any time. It may cover the board during a stop that isn't a
  pause, and on the frame on which a rehearsal opens or ends.
- A sign on two rows is broken at the space that leaves its wider row narrowest, and never at a
  hyphen. So words with no space, as in Japanese, stay on one row.
- A sign's size comes from a generous guess at each letter's width, since the viewer chooses the font.
  So one with many narrow letters may be refused as too long though it would have fitted, and one
  made mostly of unusually wide ones, such as щ or œ, may run over its board.

### Captions and labels
- There's no sound. The singer makes it.
- A caption is a `line`, or a cue's line or else its name. It appears on its frame and stays until
  the next. The title is shown until the first. Those on one frame are joined by " / ": cues first,
  then lines in the sheet's order. One on the first frame waits until the count-in is over.
- The road's strip is marked with every verse, cue and pause, and the others with their own landmarks.
  A label takes the first row with room, and all six margins grow if one needs more than three rows.
- A caption or a label that would run off its picture is set smaller, and stays on one row.

### Rehearsals
- Capitals count in a verse's name. One that starts with a dash needs `--` before FROM. In FROM and
  TO, as in the sheet, a tab or a Unicode space reads as a plain one.
- A rehearsal may open and end in mid-roll. One that starts between two captions shows the earlier
  one from FROM on. That one isn't due in the passage, so it's neither prompted nor listed.
- The prompter's time is rounded down, and its count is rounded up. Its words are never set smaller:
  long ones wrap, and the prompter is as tall as the passage's longest needs.

### Saving
- `paint` replaces its eight files one at a time, and leaves the rest of the folder alone. After a
  full disk or a crash, some may be from the run before.
- `rehearse` replaces FILE, and makes no folder.
