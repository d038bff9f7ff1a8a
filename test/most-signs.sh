#!/bin/sh
# Paints the longest song, at nearly the highest speed, with a sign every seven paces, listed
# backward. A far landmark stands above every tenth.
set -e

awk 'BEGIN {
  print "length 120:00\ntop-speed 20\ncue 120:00 143115 far oak The last oak"
  for (i = 20445; i >= 0; i--) printf "sign %d | Sign %d\n", 7 * i, i
  for (i = 10; i < 20445; i += 10) {
    time = 2 + 0.352 * i
    printf "cue %d:%05.2f %d far oak Oak\n", time / 60, time % 60, 7 * i
  }
}' > song

"$PROGRAM" plan song > timetable
[ "$(grep -c ' sign: ' timetable)" = 20446 ] || { echo "expected 20446 signs in the timetable"; exit 1; }
grep -q ' 143115.0 .* sign: Sign 20445$' timetable

# In a forest, each of the verge's tall trees is held against every sign.
{ cat song; echo "forest 0 to 1000000"; } > wooded
"$PROGRAM" plan wooded | cmp - timetable

"$PROGRAM" paint song out
signs=$(grep -c "class='sign'" out/scroll.svg)
place=$(sed -n "s/^<text x='\([^']*\)'.*>Sign 20445<.*/\1/p" out/strip-5-road.svg)
slide=$(grep "^<g id='road'>" out/scroll.svg | cut -d ';' -f 180000)
rm -r out
[ "$signs" = 20446 ] || { echo "expected 20446 signs, but found $signs"; exit 1; }
[ "$place $slide" = "4293930 -4293450" ] || { echo "the last sign is off center: $place $slide"; exit 1; }
