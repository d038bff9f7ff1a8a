// The window that the audience sees, with the song's words below it.
import markup
import unicode
import ./layers { Layer, window_height, window_middle, window_width }
import ./scene { Scene }
import ./song { Song }
import ./svg
import ./timing { Frame }
import ./walker

const caption_height = 56

// Words that are shown from this frame until the next caption's.
data Caption { from: Frame, words: Text }

// The title comes first. Cues on the same frame share a caption.
fn captions(song: Song) -> List<Caption> {
  var all = List<Caption>()
  for it in song.landmarks {
    words = if it.lyric.is_empty() { it.name } else { it.lyric }
    if edit all.last() is some(last) and last.from == it.frame {
      last.words.add(" / {words}")
    } else {
      all.push(Caption { from: it.frame, words })
    }
  }

  if all.first()?.from != 0 { all.insert(0, Caption { from: 0, words: song.title }) }
  all
}

// Long words are set smaller, so that they fit.
fn lettering(words: Str) -> Html {
  size = F64(24 * 66) / F64(max(unicode.grapheme_count(words), 66))
  "<text x='{window_middle}' y='{window_height + 36}' font-size='{size.to_fixed(1)}'>{words}</text>"
}

// The translation of a layer on this frame, with nothing rounded.
fn offset(scene: Scene, layer: Layer, frame: Frame) -> Text {
  shift = layer.shift(scene.crank.positions[frame])
  "-{shift / 10_000}.{(shift % 10_000).zero_pad(4)}"
}

fn leg_angle(scene: Scene, side: Int, frame: Frame) -> Text {
  "{side * walker.swing(scene.crank, frame)} 0 {walker.hip_height}"
}

fn traveler(scene: Scene, frame: Frame) -> Html {
  var legs = List<Html>()
  for side in [-1, 1] {
    legs.push(
      "<g transform='rotate({leg_angle(scene, side, frame)})'>{svg.shapes(walker.leg().shapes)}</g>\n"
    )
  }

  """
    <g id='walker' transform='translate({window_middle} {walker.ground_y}) scale(1 -1)'>
    <ellipse rx='22' ry='3' opacity='0.15'/>{legs}{svg.shapes(walker.body().shapes)}</g>

    """
}

fn window(scene: Scene, frame: Frame, words: Html) -> Text {
  var parts = List<Html>()
  for ground in scene.grounds {
    layer = ground.layer
    parts.push(
      "<g id='{layer.name}' transform='translate({offset(scene, layer, frame)})'>\n{svg.layer(scene, ground)}</g>\n"
    )
    if layer is :road { parts.push(traveler(scene, frame)) }
  }

  body: Html = """
    <svg width='{window_width}' height='{window_height}'>
    {svg.sky()}{parts}</svg>
    <rect y='{window_height}' width='{window_width}' height='{caption_height}' fill='#2b2430'/>
    <g fill='#f7ecd2' text-anchor='middle' font-style='italic'>{words}</g>

    """

  svg.document(scene.song.title, window_width, window_height + caption_height, body)
}

pub fn still(scene: Scene, frame: Frame) -> Text {
  require frame <= scene.song.length

  all = captions(scene.song)
  caption = all.last_where(it => it.from <= frame) else panic("a caption starts on frame 0")
  window(scene, frame, lettering(caption.words))
}
