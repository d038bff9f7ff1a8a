# Notes

## Open questions about the spec
None.

## Rules that must always hold
1. Each landmark is in the middle of the window on the very frame of its cue.
2. Nothing stands in front of a landmark on its cue: no tree, house, hill, water, walker, sign or other
   landmark.
3. Whenever the scroll turns, a nearer layer moves faster than a farther one.
4. The crank never turns backward, goes over the top speed or jerks, and it's still in each pause.
5. A cue that can't be met is reported by name, and nothing is saved. A song that can be cranked is
   never refused for its speed.
6. The strips show the same landscape as the animation, for the whole song, and each timing mark is
   where the window's middle is at that time. The same sheet always paints the same pictures.
7. On every frame, a rehearsal's window shows exactly what the performance shows at that moment of
   the song.
8. The prompter's count runs out on the very frame that its words become the caption.
9. Lines, verses and the count-in never change the cranking, the landscape or which cues are refused.
10. Signs never change the cranking.
11. A sign is in the middle of the window when the crank is at its distance, and is at that same
    place on the road's strip.
12. A sheet with no signs, typed with plain spaces and LF or CR LF, gives the same pictures and
    timetable as it did before there were signs.
13. A sheet gives the same answers and pictures whichever line endings and spaces it's typed with.
14. No scenery covers a sign's board in the window when the crank is at the sign's distance, during a
    pause, or on the song's first frame or its last. Nothing else is cleared or moved for a sign.
15. A sign's words fit its board at 10 pixels or more, or else the sheet is refused.
16. A refusal for cover names everything that would cover a landmark on its cue.

## Other rules that a user would notice
- The scroll starts at pace 0, and is at rest on the song's first frame and its last. A rehearsal may
  open and end in mid-roll.
- The scroll may stop briefly where there's no pause, when tight cues make it lose time next to a
  fast stretch. The plan keeps the limits, but isn't the gentlest one possible.
- There's no sound. The singer makes it.
- The animation stays on its last frame when the song ends.
- After the last cue it keeps its pace until the song ends. A pause to the end holds that landmark.
  With no pace to keep, it strolls.
- A cue may fall in a pause, and pauses may overlap. Stretches may not.
- Cues on one frame or in one pause are cranked as if they were one.
- Cues are judged in order of time. One that's refused is left out when the later ones are judged.
  Of two on one frame, the one with fewer paces is judged first.
- Mistakes in the sheet are reported first, then the cranking, then signs beyond the scroll's end,
  and then landmarks that are covered.
- A refusal for cover has a message for each pair, which names both. A sign that would cover a
  landmark is refused, and isn't moved, shrunk or left out.
- Cover is judged by the box around each picture, so two that only nearly touch may be refused.
- A sign may stand exactly where the scroll ends. Two signs may have the same words.
- A sign on two rows is broken at the space that leaves its wider row narrowest, and never at a
  hyphen. So words with no space, as in Japanese, stay on one row.
- A sign's size comes from a generous guess at each letter's width, since the viewer chooses the font.
  So one with many narrow letters may be refused as too long though it would have fitted, and one
  made mostly of unusually wide ones, such as щ or œ, may run over its board.
- A tree is cleared for a sign if its box would meet the board, and not just the post. None is
  cleared for a stop that isn't a pause, or for the frame on which a rehearsal opens or ends.
- A stretch that starts at pace 0 runs to the strip's left edge. The last stretch runs to the right
  edge if the journey ends in it.
- A ship or a bridge on dry land gets a pond. Any other landmark on the shore gets an island.
- Waters within 80 pixels of each other on a strip are joined. So ten paces of town between two
  shores show on the nearer strips, and not on the far one.
- A caption is a `line`, or a cue's line or else its name. It appears on its frame and stays until
  the next. The title is shown until the first. Those on one frame are joined by " / ": cues first,
  then lines in the sheet's order.
- During a count-in the caption band has only the title and the seconds left, rounded up. A caption
  on the first frame waits until it's over.
- The prompter shows no time during the count-in, only the next caption and its count.
- A rehearsal that starts between two captions shows the earlier one from FROM on. That one isn't
  due in the passage, so it's neither prompted nor listed.
- The prompter's time is rounded down, and its count is rounded up. Its words are never set smaller:
  long ones wrap, and the prompter is as tall as the passage's longest needs.
- Capitals count in a verse's name. One that starts with a dash needs `--` before FROM. In FROM and
  TO, as in the sheet, a tab or a Unicode space reads as a plain one.
- A character with no width, such as U+200B, isn't a space, and is kept as it's typed.
- `rehearse` judges the whole sheet before its other arguments. It replaces FILE, makes no folder,
  and lists the captions only once FILE is saved.
- On one frame, the timetable's order is start, verse, cues, lines, signs, pauses, end. If there's a
  count-in, its length is the last line.
- A rehearsal's file holds the whole landscape, so it's about as large as scroll.svg.
- The road's strip is marked with every verse, cue and pause, and the others with their own landmarks.
  A label takes the first row with room, and all six margins grow if one needs more than three rows.
- A caption or a label that would run off its picture is set smaller, and stays on one row.
- `paint` replaces its eight files one at a time, and leaves the rest of the folder alone. After a
  full disk or a crash, some may be from the run before.
- The spec gives no limits. A song may last two hours and a distance may be a million paces, so
  that a typing slip can't use up the memory.
