# A ballad in three verses, with a breath between them.
title The Lantern Road
length 1:44
seed 7

forest 22 to 62
town 96 to 136
shore 152 to 210

cue 0:06  10 near   cottage    Mother's door   | I left my mother's door at dawn
cue 0:14  27 far    stones     The Grey Wives  | And passed the Grey Wives, cold and still
cue 0:22  44 near   oak        The trysting oak | The oak had put her red gown on
cue 0:31  66 middle gallows    Gallows Hill    | A crow kept watch on Gallows Hill
pause 0:33 to 0:36

cue 0:42  80 middle mill       The mill        | The miller said he'd seen you go
cue 0:48  92 near   bridge     Alder Bridge    | By Alder Bridge, and through the town
cue 0:56 108 middle church     St Bride's      | St Bride's was ringing, sad and slow
cue 1:03 123 near   inn        The Rising Sun  | They'd drunk the Rising Sun half down
pause 1:05 to 1:08

cue 1:16 141 far    castle     The keep        | So on I ran below the keep
cue 1:25 166 middle lighthouse The lantern     | To where the lantern sweeps the foam
cue 1:35 186 near   ship       Your ship       | And there, come singing off the deep, your ship came home
pause 1:35 to 1:44
