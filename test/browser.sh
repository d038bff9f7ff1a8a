#!/bin/sh
# Plays the examples in Chromium, in case the tests' own viewer misreads the standard.
set -e

browser=$(command -v chromium || command -v chromium-browser || command -v google-chrome) || {
  echo "Chromium isn't installed" > "$SKIP_FILE"
  exit 0
}

song=$(dirname "$0")/../examples/lantern-road.txt
"$PROGRAM" paint "$song" out

ferry=$(dirname "$0")/../examples/ferry.txt
"$PROGRAM" paint "$ferry" ferry
mv ferry/scroll.svg out/performance.svg
"$PROGRAM" rehearse "$ferry" 0:28.5 0:41 out/rehearsal.svg > listing

"$PROGRAM" paint "$(dirname "$0")/../examples/carlisle.txt" carlisle
mv carlisle/scroll.svg out/signs.svg

# The page holds the cue sheet and each picture as text, so it loads nothing.
{
  echo "<!doctype html><meta charset='utf-8'><body style='margin: 0'>"
  for file in "$song" out/*.svg; do
    echo "<script type='text/plain' id='${file##*/}'>$(cat "$file")</script>"
  done

  echo "<script>$(cat "$(dirname "$0")/browser.js")</script>"
} > page.html

# The page is our own, and Chromium's sandbox can't start in most containers.
HOME=$PWD "$browser" --headless --no-sandbox --disable-gpu --disable-background-networking \
  --user-data-dir="$PWD/profile" --window-size=1200,900 --virtual-time-budget=1000 \
  --dump-dom page.html > dom 2> log || { cat log; exit 1; }

verdict=$(sed -n 's/.*<output>\(.*\)<\/output>.*/\1/p' dom)
expected="11 pictures, 11 cues, 5 signs and 387 frames of a rehearsal are right"
[ "$verdict" = "$expected" ] || { echo "Chromium says: $verdict"; exit 1; }
