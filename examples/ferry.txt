# A short song with a count-in, verses, and lines that have no landmark.
title The Ferry
length 1:00
count-in 3

verse 0:00 One
line  0:04                          | I rose before the sun
cue   0:10 20 near   well The well  | And drank at Mary's well

verse 0:20 Two
pause 0:20 to 0:24
line  0:20                          | The road was long
cue   0:30 48 middle mill The mill  | The sails went round

verse 0:40 Last verse
cue   0:40 68 far  castle The keep  | I saw the keep
cue   0:56 96 near   ship The ferry | And the ferry took me home
pause 0:56 to 1:00
