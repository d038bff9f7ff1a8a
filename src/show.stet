// The window that the audience sees, with the song's words below it.
import markup
import ./captions
import ./layers { Layer, window_height, window_middle, window_width }
import ./lettering
import ./playback { Playback }
import ./scene { Scene }
import ./song { Song }
import ./svg
import ./timing { Elapsed, Frame }
import ./walker

const caption_height = 56
const prompter_top = window_height + caption_height
const prompt_size = 22
const prompt_row_height = 28
const side_width = 96  // the room for a number beside a band's words

// Long words are set smaller, so that they fit.
fn caption_text(words: Str, margin: Int = 4) -> Html {
  size = lettering.size_to_fit(words, F64(window_width - 2 * margin), 24.0)
  "<text x='{window_middle}' y='{window_height + 36}' font-size='{size.to_fixed(1)}'>{words}</text>"
}

// What a document shows: one frame, or each in its turn.
type Showing = still(Frame) | animated(Playback)
type Transform = translate | rotate

// A number in an SVG transform. Its last place is one subpixel, so no layer's shift is rounded.
type FourPlaces = Decimal(4)

fn decimals(numbers: [FourPlaces]) -> Text {
  texts = numbers.map(it => it.text().without_trailing_zeros())
  texts.join(" ")
}

// A group that has the transform `numbers_at(frame)` on each frame. An animation has a value for
// every frame, evenly spaced in time, and a viewer that can't animate shows the first.
fn moving(
  showing: Showing,
  kind: Transform,
  content: Html,
  numbers_at: fn(Frame) -> List<FourPlaces>,
) -> Html {
  playing = match showing {
    :still(frame) =>
      return "<g transform='{kind.name}({decimals(numbers_at(frame))})'>\n{content}</g>"
    :animated(it) => it
  }

  // Html takes no data in `values`. These are only digits, which need no escaping.
  end = playing.elapsed_at(playing.to)
  values = List.filled_by(end + 1, now => decimals(numbers_at(playing.frame_at(now))))
  motion = markup.any_html(
    "<animateTransform attributeName='transform' type='{kind.name}' fill='freeze' "
      + "dur='{timing.millis(end)}ms' values='{values.join(";")}'/>"
  )

  "<g transform='{kind.name}({values[0]})'>{motion}\n{content}</g>"
}

fn traveler(scene: Scene, showing: Showing) -> Html {
  var legs = List<Html>()
  for side in [-1, 1] {
    legs.push(moving(showing, :rotate, svg.shapes(walker.leg().shapes), frame => {
      [FourPlaces(side * walker.swing(scene.crank, frame)), 0, FourPlaces(walker.hip_height)]
    }))
  }

  """
    <g id='walker' transform='translate({window_middle} {walker.ground_y}) scale(1 -1)'>
    <ellipse rx='22' ry='3' opacity='0.15'/>{legs}{svg.shapes(walker.body().shapes)}</g>

    """
}

// What's below the caption band.
data Footer { height: Int = 0, content: Html = "" }

fn window(scene: Scene, showing: Showing, words: Html, footer: Footer = Footer {}) -> Text {
  var parts = List<Html>()
  for ground in scene.grounds {
    layer = ground.layer
    strip = moving(showing, :translate, svg.layer(scene, ground), frame => {
      [FourPlaces.units(-layer.shift(scene.crank.positions[frame]))]
    })

    parts.push("<g id='{layer.name}'>{strip}</g>\n")
    if layer is :road { parts.push(traveler(scene, showing)) }
  }

  // An inner <svg> would clip too, but Chromium gives that a clock of its own.
  body: Html = """
    <clipPath id='window'><rect width='{window_width}' height='{window_height}'/></clipPath>
    <g clip-path='url(#window)'>
    {svg.sky()}{parts}</g>
    <rect y='{window_height}' width='{window_width}' height='{caption_height}' fill='#2b2430'/>
    <g fill='#f7ecd2' text-anchor='middle' font-style='italic'>{words}</g>
    {footer.content}
    """

  svg.document(scene.song.title, window_width, prompter_top + footer.height, body)
}

pub fn still(scene: Scene, frame: Frame) -> Text {
  require frame <= scene.song.length

  window(scene, :still(frame), caption_text(captions.words_at(scene.song, frame)))
}

// Shows its content from one moment until another, or for good. Html takes no data in `begin` or
// `end`, so those are written out, from digits alone.
fn shown(from: Elapsed, until: Elapsed?, content: Html) -> Html {
  end = if until is some(frame) { " end='{timing.millis(frame)}ms'" } else { "" }
  cue = markup.any_html(
    "<set attributeName='display' to='inline' begin='{timing.millis(from)}ms'{end}/>"
  )

  "<g display='none'>{cue}{content}</g>\n"
}

// The seconds that are left before `until`, at the right of a band.
fn countdown(from: Elapsed, until: Elapsed, y: Int, font_size: Int, lead: Str = "") -> Html {
  counts = playback.countdown(from, until).map(it => {
    x = window_width - side_width / 2
    shown(
      it.from,
      it.until,
      "<text x='{x}' y='{y}' font-size='{font_size}'>{lead}{it.value}</text>",
    )
  })

  "{counts}"
}

// The title and the count, and then each caption in its turn.
fn caption_band(song: Song, playing: Playback) -> Html {
  var parts = List<Html>()
  if playing.count_in > 0 {
    parts.push(shown(0, playing.count_in_end(), caption_text(song.title, margin: side_width)))
    parts.push(countdown(0, playing.count_in_end(), window_height + 40, 40))
  }

  for it in playing.captions(song) { parts.push(shown(it.from, it.until, caption_text(it.value))) }
  "{parts}"
}

// Counts in and plays the song once, from when the file is opened, and stays on the last frame.
pub fn animation(scene: Scene) -> Text {
  playing = playback.performance(scene.song)
  window(scene, :animated(playing), caption_band(scene.song, playing))
}

// The song's time on the left, the next caption in the middle, and its count on the right.
fn prompter(song: Song, passage: Playback) -> Footer {
  y = prompter_top + 30
  var parts = passage.times().map(it => {
    shown(it.from, it.until, "<text x='{side_width / 2}' y='{y}'>{it.value}</text>")
  })

  // Long words take more rows and aren't set smaller, so that they can be read at a glance.
  var most_rows = 1
  for it in passage.prompts(song) {
    var rows = List<Html>()
    for index, row in lettering.wrap(
      it.value,
      F64(window_width - 2 * side_width),
      F64(prompt_size),
    ) {
      rows.push("<text x='{window_middle}' y='{y + index * prompt_row_height}'>{row}</text>")
    }

    most_rows = max(most_rows, rows.size)
    due = it.until else panic("a prompt ends when its caption is due")
    parts.push(shown(it.from, due, "{rows}"))
    parts.push(countdown(it.from, due, y, prompt_size, lead: "in "))
  }

  height = most_rows * prompt_row_height + 18
  content: Html = """
    <rect y='{prompter_top}' width='{window_width}' height='{height}' fill='#f7ecd2'/>
    <g id='prompter' fill='#2b2430' text-anchor='middle' font-size='{prompt_size}'>{parts}</g>

    """

  Footer { height, content }
}

// The same as the animation, for one passage and with a prompter.
pub fn rehearsal(scene: Scene, passage: Playback) -> Text {
  require passage.to <= scene.song.length

  window(
    scene,
    :animated(passage),
    caption_band(scene.song, passage),
    prompter(scene.song, passage),
  )
}
