// The words that are shown under the window, in the song's own time.
import ./song { Song }
import ./timing { Frame }

// Words that are shown from this frame until the next caption's.
pub data Caption { frame: Frame, words: Text }

// In order of time, and without the title. Cues and then lines on the same frame share a caption.
pub fn sung(song: Song) -> List<Caption> {
  claim every i in 1..result.size { result[i - 1].frame < result[i].frame }

  var parts = song.landmarks.map(it => {
    Caption { frame: it.frame, words: if it.lyric.is_empty() { it.name } else { it.lyric } }
  })

  for it in song.lines { parts.push(Caption { frame: it.frame, words: it.words }) }
  parts.sort_by(it => it.frame)

  var all = List<Caption>()
  for it in take parts {
    if edit all.last() is some(last) and last.frame == it.frame {
      last.words.add(" / {it.words}")
    } else {
      all.push(it)
    }
  }

  all
}

// The title is shown until the first caption.
pub fn words_at(song: Song, frame: Frame) -> Text {
  sung(song).last_where(it => it.frame <= frame)?.words else song.title
}
