// The long strips, for building a real scroll.
import markup
import ./ground { Ground }
import ./layers { window_height, window_width }
import ./scene { Scene }
import ./svg
import ./timing { Frame }

const margin_height = 56

// A mark in the margin, under the place that's in the middle of the window on this frame.
fn guide(scene: Scene, ground: Ground, frame: Frame, words: Str, line: Int) -> Html {
  x = F64(layers.window_middle * 10_000 + ground.layer.shift(scene.crank.positions[frame]))
    / 10_000.0
  y = window_height + 16 * line
  "<path d='M{x} {window_height}V{y}' stroke='#33303f'/><text x='{x}' dx='4' y='{y}'>{timing.clock(frame)} {words}</text>\n"
}

// The picture is clear above its ground, where the strip is cut away. Below it is a margin with the
// timings.
pub fn strip(scene: Scene, ground: Ground) -> Text {
  var guides: List<Html> = [guide(scene, ground, 0, "start", 3)]
  for it in scene.song.landmarks {
    if it.layer == ground.layer or ground.layer is :road {
      guides.push(guide(scene, ground, it.frame, it.name, 1))
    }
  }

  if ground.layer is :road {
    for it in scene.song.pauses {
      guides.push(guide(scene, ground, it.from, "pause until {timing.clock(it.to)}", 2))
    }
  }

  guides.push(guide(scene, ground, scene.song.length, "end", 3))
  body: Html = """
    {svg.layer(scene, ground)}<rect y='{window_height}' width='{ground.width()}' height='{margin_height}' fill='#fff'/>
    <g font-size='12'>{guides}</g>

    """

  title = "{scene.song.title} ({ground.layer.name} strip)".trim()
  svg.document(title, ground.width(), window_height + margin_height, body)
}

pub fn backdrop(scene: Scene) -> Text {
  svg.document("{scene.song.title} (sky)".trim(), window_width, window_height, svg.sky())
}
