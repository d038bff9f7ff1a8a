# A short song with signposts. One shares its place with a far landmark, which stands above it.
title The Road to Carlisle
length 1:00

sign       0 | Home
cue  0:10 20 near   well   The well  | And drank at Mary's well
sign      33 | Gretna Green
pause 0:20 to 0:24
cue  0:30 48 middle mill   The mill  | The sails went round
sign      58 | Ale & beds at the Crown
cue  0:40 68 far    castle The keep  | I saw the keep
sign      68 | Naworth
sign      82 | Carlisle 2 miles
cue  0:56 96 near   inn    The Crown | And there I laid me down
pause 0:56 to 1:00
