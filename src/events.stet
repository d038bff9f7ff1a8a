// What happens in a song, for the timetable and for the marks in the strips' margins.
import ./crank { Crank }
import ./song { Landmark, Line, Pause, Sign, Song, Verse }
import ./timing { Frame }

pub type Event =
  | start
  | verse(read Verse)
  | cue(read Landmark)
  | line(read Line)
  | sign(read Sign)
  | pause(Pause)
  | end

// Each event and its frame, in order of time. The sort is stable, so events on one frame stay in
// the order in which they're added here, which NOTES.md promises.
pub fn list(song: Song, crank: Crank) -> List<(Frame, Event)> {
  var all: List<(Frame, Event)> = [(0, :start)]
  for it in song.verses { all.push((it.frame, :verse(it))) }
  for it in song.landmarks { all.push((it.frame, :cue(it))) }
  for it in song.lines { all.push((it.frame, :line(it))) }
  for it in song.signs { all.push((crank.arrival(it.paces), :sign(it))) }
  for it in song.pauses { all.push((it.from, :pause(it))) }
  all.push((song.length, :end))
  all.sort_by(((frame, _)) => frame)
  all
}

pub fn Event.words(self) -> Text {
  match self {
    :start => "start"
    :verse(it) => "verse: {it.name}"
    :cue(it) => it.name
    :line(it) => "line: {it.words}"
    :sign(it) => "sign: {it.words}"
    :pause(it) => "pause until {timing.clock(it.to)}"
    :end => "end"
  }
}
