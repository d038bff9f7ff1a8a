#!/bin/sh
# Rehearses all of the longest song, with the longest count-in, and a line and a verse every second.
set -e

awk 'BEGIN {
  print "length 120:00\ncount-in 30\ncue 119:00 14000 middle oak The oak"
  for (second = 7200; second >= 0; second--) {
    printf "line %d:%02d | Line %d\n", second / 60, second % 60, second
    printf "verse %d:%02d Verse %d\n", second / 60, second % 60, second
  }
}' > song

"$PROGRAM" rehearse song 'Verse 0' 'Verse 7200' all.svg > listing
[ "$(wc -l < listing)" -eq 7202 ] || { echo "expected a heading and 7201 rows"; exit 1; }
grep -qx '119:00.00  119:30.00  The oak / Line 7140' listing
grep -qx '120:00.00  120:30.00  Line 7200' listing
grep -q "begin='7229000ms' end='7230000ms'/><text [^>]*>in 1<" all.svg

# The oak's cue is frame 178,500, which comes after 750 of counting in.
slide=$(grep "^<g id='middle'>" all.svg | cut -d ';' -f 179251)
rm all.svg
[ "$slide" = -196000 ] || { echo "the oak is off center: $slide"; exit 1; }
