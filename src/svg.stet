// Paints the sky and the layers as SVG. The strips and the animation both use these.
import markup
import ./figure { Paint, Shape }
import ./ground { Ground, Span, step }
import ./layers { Layer, window_height, window_width }
import ./piece { Piece }
import ./scene { Scene }
import ./signs { Signpost }
import ./song { Country }

// The air tints each layer by this percentage of a color, so the distance is pale and the verge is
// in shadow.
data Tint { rgb: Int, percent: Int }

table tint_of(layer: Layer) -> Tint {
  :peaks  => Tint { rgb: 0xe9e2d0, percent: 30 }
  :far    => Tint { rgb: 0xbfd2d2, percent: 42 }
  :middle => Tint { rgb: 0xcfdcc4, percent: 22 }
  :near   => Tint { rgb: 0xdfe2bc, percent: 6 }
  :road   => Tint { rgb: 0x2f5030, percent: 8 }
  :verge  => Tint { rgb: 0x14282a, percent: 45 }
}

fn Tint.color(self, paint: Paint) -> Text {
  var text = "#"
  for shift in [16, 8, 0] {
    own = (paint.rgb >> shift) & 255
    air = (@rgb >> shift) & 255
    text.add(((own * (100 - @percent) + air * @percent) / 100).hex(2))
  }

  text
}

pub fn shapes(all: [Shape], tint: Tint = Tint { rgb: 0, percent: 0 }) -> Html {
  var drawn = List<Html>()
  for shape in all {
    drawn.push(match shape {
      :polygon(paint, points) => {
        corners = points.map(it => "{it.x},{it.y}").join(" ")
        "<path fill='{tint.color(paint)}' d='M{corners}z'/>"
      }
      :oval(paint, it) => "<ellipse fill='{tint.color(paint)}' cx='{it.x}' cy='{it.y}' rx='{it.half_width}' ry='{it.half_height}'/>"
    })
  }

  "{drawn}"
}

fn piece(it: Piece, tint: Tint) -> Html {
  scale = F64(it.scale) / 100.0
  "<g transform='translate({it.x} {it.y}) scale({scale} {-scale})'>{shapes(it.figure.shapes, tint)}</g>\n"
}

fn signpost(it: Signpost, tint: Tint) -> Html {
  inscription = signs.inscription(it.sign)
  var words = List<Html>()
  for index, row in inscription.rows {
    y = inscription.baseline(index).to_fixed(1)
    words.push(
      "<text x='{it.piece.x}' y='{y}' font-size='{inscription.font_size.to_fixed(1)}'>{row}</text>"
    )
  }

  "<g class='sign' fill='{tint.color(:ink)}' text-anchor='middle'>{piece(it.piece, tint)}{words}</g>\n"
}

// The curve keeps between the heights, so it never rises above the highest of them.
fn skyline(ground: Ground) -> Text {
  heights = ground.heights
  var path = "M0 {window_height}V{heights[0]}"
  for i in 1..heights.size - 1 {
    if ground.layer is :peaks {
      path.add("L{i * step} {heights[i]}")
    } else {
      path.add(
        "Q{i * step} {heights[i]} {i * step + step / 2} {F64(heights[i] + heights[i + 1]) / 2.0}"
      )
    }
  }

  path + "V{window_height}z"
}

table soil(country: Country, layer: Layer) -> Paint {
  :forest | _     => :moss
  :shore  | :road => :sand
  :town   | :road => :stone
  _       | :near => :leaf
  _       | _     => :grass
}

// The land's color fades from one zone into the next. Mountains rise out of mist to snow instead.
fn land_gradient(ground: Ground) -> Html {
  layer = ground.layer
  if layer is :peaks {
    return """
      <linearGradient id='peaks-land' gradientUnits='userSpaceOnUse' x2='0' y1='{layer.crest}' y2='{layer.waterline + 30}'>
      <stop offset='0.1' stop-color='#fdf6ec'/><stop offset='0.3' stop-color='#8f9fc0'/><stop offset='1' stop-color='#c5d0d4'/>
      </linearGradient>
      """
  }

  var stops = List<Html>()
  for zone in ground.zones {
    color = tint_of(layer).color(soil(zone.country, layer))
    fade = min((zone.right - zone.left) / 2, 50)
    for x in [zone.left + fade, zone.right - fade] {
      stops.push(
        "<stop offset='{(F64(x) / F64(ground.width())).to_fixed(7)}' stop-color='{color}'/>"
      )
    }
  }

  "<linearGradient id='{layer.name}-land' gradientUnits='userSpaceOnUse' x2='{ground.width()}'>{stops}</linearGradient>"
}

// A bay widens toward the viewer, from its straight edge at `top`.
fn bay(layer: Layer, span: Span, top: Int, flare: Int, color: Str) -> Html {
  // The scene only keeps the landmarks behind this layer clear of what's below its waterline.
  proved require top >= layer.waterline

  left = span.left - step
  right = span.right + step
  outline = "M{left} {top}H{right}q{flare} 6 {flare} 22t{flare} 40V{window_height}"
    + "H{left - 2 * flare}V{top + 62}q{flare} -24 {flare} -40t{flare} -22z"
  "<path fill='{color}' d='{outline}'/>\n"
}

fn land(ground: Ground) -> Html {
  layer = ground.layer
  tint = tint_of(layer)
  var parts: List<Html> = ["<path fill='url(#{layer.name}-land)' d='{skyline(ground)}'/>\n"]
  if layer is not :peaks {
    for span in ground.waters {
      parts.push(bay(layer, span, layer.waterline + 1, 40, tint.color(:sand)))
    }
  }

  sea = Tint { rgb: 0xc4dadc, percent: (Layer.road.gear - layer.gear) * 2 }.color(:sea)
  flare = if layer is :peaks { 70 } else { 22 }
  for span in ground.waters { parts.push(bay(layer, span, layer.waterline, flare, sea)) }
  if layer is :road {
    outline = "M0 {layers.track_top}H{ground.width()}V{layers.track_bottom}H0z"
    parts.push("<path fill='{tint.color(:track)}' d='{outline}'/>\n")
  }

  "{land_gradient(ground)}\n{parts}"
}

// All that's on one layer, where it is on the strip.
pub fn layer(scene: Scene, ground: Ground) -> Html {
  tint = tint_of(ground.layer)
  var parts = List<Html>()
  for it in scene.scenery {
    if it.layer == ground.layer { parts.push(piece(it, tint)) }
  }

  // Landmarks keep more of their color, so that they catch the eye.
  for mark in scene.marks {
    if mark.piece.layer == ground.layer {
      picture = piece(mark.piece, Tint { ..tint, percent: tint.percent / 3 })
      parts.push("<g class='landmark'><title>{mark.landmark.name}</title>{picture}</g>\n")
    }
  }

  for it in scene.signposts {
    if it.piece.layer == ground.layer { parts.push(signpost(it, tint)) }
  }

  "{land(ground)}{parts}"
}

// The backdrop, which doesn't move.
pub fn sky() -> Html {
  """
    <linearGradient id='sky' x2='0' y2='0.5'>
    <stop stop-color='#6fa6c4'/><stop offset='0.6' stop-color='#d5dfd2'/><stop offset='1' stop-color='#fbdcaa'/>
    </linearGradient>
    <rect width='{window_width}' height='{window_height}' fill='url(#sky)'/>
    <circle cx='770' cy='112' r='58' fill='#fff3cf' opacity='0.35'/><circle cx='770' cy='112' r='36' fill='#fff0bd'/>

    """
}

pub fn document(title: Str, width: Int, height: Int, body: Html) -> Text {
  page: Html = """
    <svg xmlns='http://www.w3.org/2000/svg' viewBox='0 0 {width} {height}' width='{width}' height='{height}' font-family='Georgia, serif'>
    <title>{title}</title>
    {body}</svg>

    """

  page.xml()
}

test "a tint mixes each channel" {
  expect Tint { rgb: 0x000000, percent: 0 }.color(:ink) == "#33303f"
  expect Tint { rgb: 0xff0001, percent: 50 }.color(:ink) == "#991820"
}

test "a title can't break the document" {
  expect document("<a> & \u{1}", 1, 1, "").contains("<title>&lt;a&gt; &amp; \u{fffd}</title>")
}
