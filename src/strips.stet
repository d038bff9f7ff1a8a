// The long strips, for building a real scroll.
import markup
import ./events { Event }
import ./ground { Ground }
import ./layers { Layer, subpixels_per_pixel, window_height, window_width }
import ./lettering
import ./scene { Scene }
import ./svg
import ./timing { Frame }

const row_height = 16
const min_rows = 3
const padding = 4  // on each side of a label

fn is_marked_on(event: Event, layer: Layer) -> Bool {
  match event {
    :start | :end => true
    :cue(it) => layer is :road or layer == it.layer
    :verse(_) | :pause(_) => layer is :road
    :line(_) | :sign(_) => false
  }
}

// A mark in the margin, under the place that's in the middle of the window at its time.
data Guide { x: F64, row: Int, label: Text, font_size: F64 }

// Each label goes in the first row that has room for it.
fn lay_out_guides(scene: Scene, timings: [(Frame, Event)], ground: Ground) -> List<Guide> {
  var guides = List<Guide>(), row_ends = List<F64>()
  for (frame, event) in timings {
    if not is_marked_on(event, ground.layer) { continue }
    shift = ground.layer.shift(scene.crank.positions[frame])
    x = F64(layers.window_middle * subpixels_per_pixel + shift) / F64(subpixels_per_pixel)
    label = "{timing.clock(frame)} {event.words()}"
    font_size = lettering.size_to_fit(label, F64(ground.width() - 2 * padding) - x, 12.0)
    row = row_ends.find_where(end => end <= x) else row_ends.size
    row_ends.grow_to(row + 1, 0.0)
    row_ends[row] = x + lettering.width(label, font_size) + F64(2 * padding)
    guides.push(Guide { x, row, label, font_size })
  }

  guides
}

fn Guide.draw(self) -> Html {
  y = window_height + row_height * (@row + 1)
  "<path d='M{@x} {window_height}V{y}' stroke='#33303f'/><text x='{@x}' dx='{padding}' y='{y}' font-size='{@font_size}'>{@label}</text>\n"
}

// It's the same for every strip, so that printing them to one height keeps them at one scale.
fn margin_height(guides_by_layer: [List<Guide>]) -> Int {
  var rows = min_rows
  for guides in guides_by_layer {
    for guide in guides { rows = max(rows, guide.row + 1) }
  }

  rows * row_height + row_height / 2
}

// The picture is clear above its ground, where the strip is cut away. Below it is a margin with the
// timings.
pub fn strip(scene: Scene, ground: Ground) -> Text {
  timings = events.list(scene.song, scene.crank)
  guides_by_layer = scene.grounds.map(it => lay_out_guides(scene, timings, it))
  guides = guides_by_layer[Int(ground.layer)].map(it => it.draw())
  margin = margin_height(guides_by_layer)
  body: Html = """
    {svg.layer(scene, ground)}<rect y='{window_height}' width='{ground.width()}' height='{margin}' fill='#fff'/>
    {guides}
    """

  title = "{scene.song.title} ({ground.layer.name} strip)".trim()
  svg.document(title, ground.width(), window_height + margin, body)
}

pub fn backdrop(scene: Scene) -> Text {
  svg.document("{scene.song.title} (sky)".trim(), window_width, window_height, svg.sky())
}
