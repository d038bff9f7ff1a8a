// The window that the audience sees, with the song's words below it.
import markup
import ./captions { Caption }
import ./layers { Layer, window_height, window_middle, window_width }
import ./lettering
import ./scene { Scene }
import ./svg
import ./timing { Frame }
import ./walker

const caption_height = 56

// Long words are set smaller, so that they fit.
fn caption_text(words: Str) -> Html {
  size = lettering.size_to_fit(words, F64(window_width - 8), 24.0)
  "<text x='{window_middle}' y='{window_height + 36}' font-size='{size.to_fixed(1)}'>{words}</text>"
}

// What a document shows: one frame, or the whole song.
type Showing = still(Frame) | animated
type Transform = translate | rotate
type FourPlaces = Decimal(4)

// The numbers of an SVG transform, in ten-thousandths so that nothing is rounded.
fn decimals(numbers: [Int]) -> Text {
  texts = numbers.map(it => FourPlaces.units(it).text().without_trailing_zeros())
  texts.join(" ")
}

// A group that has the transform `numbers_at(frame)` on each frame. An animation has a value for
// every frame, evenly spaced in time, and a viewer that can't animate shows the first.
fn moving(
  scene: Scene,
  showing: Showing,
  kind: Transform,
  content: Html,
  numbers_at: fn(Frame) -> List<Int>,
) -> Html {
  if showing is :still(frame) {
    return "<g transform='{kind.name}({decimals(numbers_at(frame))})'>\n{content}</g>"
  }

  // Html takes no data in `values`. These are only digits, which need no escaping.
  values = List.filled_by(scene.song.length + 1, frame => decimals(numbers_at(frame))).join(";")
  motion = markup.any_html(
    "<animateTransform attributeName='transform' type='{kind.name}' fill='freeze' "
      + "dur='{timing.millis(scene.song.length)}ms' values='{values}'/>"
  )

  "<g transform='{kind.name}({decimals(numbers_at(0))})'>{motion}\n{content}</g>"
}

fn traveler(scene: Scene, showing: Showing) -> Html {
  var legs = List<Html>()
  for side in [-1, 1] {
    legs.push(moving(scene, showing, :rotate, svg.shapes(walker.leg().shapes), frame => {
      [side * walker.swing(scene.crank, frame) * 10_000, 0, walker.hip_height * 10_000]
    }))
  }

  """
    <g id='walker' transform='translate({window_middle} {walker.ground_y}) scale(1 -1)'>
    <ellipse rx='22' ry='3' opacity='0.15'/>{legs}{svg.shapes(walker.body().shapes)}</g>

    """
}

fn window(scene: Scene, showing: Showing, words: Html) -> Text {
  var parts = List<Html>()
  for ground in scene.grounds {
    layer = ground.layer
    strip = moving(scene, showing, :translate, svg.layer(scene, ground), frame => {
      [-layer.shift(scene.crank.positions[frame])]
    })

    parts.push("<g id='{layer.name}'>{strip}</g>\n")
    if layer is :road { parts.push(traveler(scene, showing)) }
  }

  // An inner <svg> would clip too, but Chromium gives that a clock of its own.
  body: Html = """
    <clipPath id='window'><rect width='{window_width}' height='{window_height}'/></clipPath>
    <g clip-path='url(#window)'>
    {svg.sky()}{parts}</g>
    <rect y='{window_height}' width='{window_width}' height='{caption_height}' fill='#2b2430'/>
    <g fill='#f7ecd2' text-anchor='middle' font-style='italic'>{words}</g>

    """

  svg.document(scene.song.title, window_width, window_height + caption_height, body)
}

pub fn still(scene: Scene, frame: Frame) -> Text {
  require frame <= scene.song.length

  window(scene, :still(frame), caption_text(captions.words_at(scene.song, frame)))
}

// Shows its parent from one frame until another, or for good. Html takes no data in `begin` or
// `end`, so this is written out, from digits alone.
fn shown(from: Frame, until: Frame?) -> Html {
  end = if until is some(frame) { " end='{timing.millis(frame)}ms'" } else { "" }
  markup.any_html("<set attributeName='display' to='inline' begin='{timing.millis(from)}ms'{end}/>")
}

// Plays the song once, from when the file is opened, and stays on the last frame.
pub fn animation(scene: Scene) -> Text {
  var words = List<Html>(), all = captions.sung(scene.song)
  if all.first()?.frame != 0 { all.insert(0, Caption { frame: 0, words: scene.song.title }) }
  for index, caption in all {
    cue = shown(caption.frame, all.get(index + 1)?.frame)
    words.push("<g display='none'>{cue}{caption_text(caption.words)}</g>\n")
  }

  window(scene, :animated, "{words}")
}
