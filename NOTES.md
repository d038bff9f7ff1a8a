# Notes

## Open questions about the spec
- **Is a landmark's "distance" along the road, or away from it?** It's taken as along the road, in
  paces from the start, since only that can call for backward travel or too much speed. How far off
  it stands is given separately, as its layer.
- **What speed is excessive?** The spec gives no number, so the sheet may set one. It's 6 paces a
  second otherwise. "Smooth" is taken to mean that the crank needs two seconds to go between rest
  and that speed.
- **What if one landmark would cover another on its cue?** Neither can move without missing its
  cue, and neither should be dropped, so the sheet is refused and both are named.
- **Is there any sound?** No. The singer makes it.

## Rules that must always hold
1. Each landmark is in the middle of the window on the very frame of its cue.
2. Nothing stands in front of a landmark on its cue: no tree, house, hill, walker or other landmark.
3. Whenever the scroll turns, a nearer layer moves faster than a farther one.
4. The crank never turns backward, goes over the top speed or jerks, and it's still in each pause.
5. A cue that can't be met is reported by name, and nothing is saved. A song that can be cranked is
   never refused for its speed.
6. The strips show the same landscape as the animation, and the same sheet always paints it again.
