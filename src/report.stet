// What's printed: a timetable for whoever turns the crank, and a rehearsal's lines for the singer.
import unicode
import ./crank { unit_speed }
import ./events
import ./layers { ticks_per_pace }
import ./playback { Playback }
import ./scene { Scene }
import ./song { Song }
import ./timing

fn in_units(amount: Int, unit: Int) -> Text { (F64(amount) / F64(unit)).to_fixed(1) }

pub fn timetable(scene: Scene) -> Text {
  song = scene.song
  crank = scene.crank
  var rows: List<List<Text>> = [["time", "pace", "speed", "what"]]
  for (frame, event) in events.list(song, crank) {
    pace = in_units(crank.positions[frame], ticks_per_pace)
    speed = in_units(crank.shown_speed(frame), unit_speed)
    var what = event.words()
    if event is :cue(it) { what.add(" ({it.layer.name} {it.sight.name})") }
    rows.push([timing.clock(frame), pace, speed, what])
  }

  var fastest = 0
  for frame in 0..=song.length { fastest = max(fastest, crank.speed(frame)) }
  var text = unicode.format_table(rows, [:right, :right, :right])
  text.add("The fastest cranking is {in_units(fastest, unit_speed)} paces a second.\n")
  if song.count_in > 0 {
    text.add("The count-in lasts {timing.clock(playback.performance(song).count_in_end())}.\n")
  }

  text
}

pub fn rehearsal(song: Song, passage: Playback) -> Text {
  var text = "Count-in {timing.clock(passage.count_in_end())}, "
    + "then {timing.clock(passage.from)} to {timing.clock(passage.to)}.\n"

  // Each row is a table of its own, so that its words are safe to print and nothing is padded.
  for it in passage.due(song) {
    row: List<Text> = [timing.clock(it.frame), timing.clock(passage.elapsed_at(it.frame)), it.words]
    text.add(unicode.format_table([row], []))
  }

  text
}
