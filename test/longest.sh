#!/bin/sh
# Paints the longest song, at nearly the highest speed, through unbroken forest, with a cue every
# four seconds.
set -e

awk 'BEGIN {
  print "length 120:00\ntop-speed 20\nforest 0 to 1000000"
  split("near middle far", layers, " ")
  for (i = 1; i < 1799; i++) {
    second = 2 + 4 * i
    printf "cue %d:%02d %d %s oak Oak %d\n", second / 60, second % 60, 78 * i, layers[i % 3 + 1], i
  }
}' > song

"$PROGRAM" plan song > timetable
grep -q '^119:54.00  140244.0 .* Oak 1798 ' timetable

"$PROGRAM" paint song out
landmarks=$(grep -c "class='landmark'" out/scroll.svg)

# The last oak is on the middle layer, nearly two million pixels along, and its cue is frame 179,850.
place=$(sed -n "s/.*<title>Oak 1798<\/title><g transform='translate(\([^ ]*\) .*/\1/p" out/strip-3-middle.svg)
slide=$(grep "^<g id='middle'>" out/scroll.svg | cut -d ';' -f 179851)
rm -r out
[ "$landmarks" = 1798 ] || { echo "expected 1798 landmarks, but found $landmarks"; exit 1; }
[ "$place $slide" = "1963896 -1963416" ] || { echo "the last oak is off center: $place $slide"; exit 1; }
