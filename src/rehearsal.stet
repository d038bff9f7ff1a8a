// Finds the passage that the singer asks to rehearse.
import ./playback { Playback }
import ./sheet
import ./song { Song }
import ./timing { Frame }

const usual_count_in = 4

pub data NoPassage { message: Text }

// The frames that a time or a verse stands for.
data Span { first: Frame, last: Frame }

fn find_span(song: Song, name: Str) -> Span {
  if timing.parse(name) is some(frame) {
    if frame > song.length {
      fail NoPassage {
        message: "{timing.clock(frame)} comes after the song ends at {timing.clock(song.length)}",
      }
    }

    return Span { first: frame, last: frame }
  }

  // A name that's pasted from the sheet has its spaces as they were typed there.
  wanted = sheet.plain(name)
  verse = song.verses.first_where(it => it.name == wanted) else fail NoPassage {
    message: "\"{name}\" isn't one of the sheet's verses, or a time like 1:05",
  }

  var last = song.length
  for other in song.verses {
    if verse.frame < other.frame <= last { last = other.frame - 1 }
  }

  Span { first: verse.frame, last }
}

// Each end is a time or a verse's name.
pub fn passage(song: Song, start: Str, end: Str) -> Playback {
  claim if succeeds { result.to <= song.length and result.count_in > 0 }

  from = find_span(song, start).first
  to = find_span(song, end).last
  if to < from {
    fail NoPassage {
      message: "the passage would end at {timing.clock(to)}, before it starts at {timing.clock(from)}",
    }
  }

  Playback { count_in: if song.count_in == 0 { usual_count_in } else { song.count_in }, from, to }
}
