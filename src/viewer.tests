// A small SVG viewer, which tells a test what a document shows at any moment, and where.
//
// It's written from the SVG standard, and shares nothing with the code that draws. It panics at any
// element or attribute that it doesn't know, so that nothing can change the picture unseen.
import html
import math { tau }

pub data Point { x: F64, y: F64 }
pub data Box { left: F64, right: F64, top: F64, bottom: F64 }

// Far less than a ten-thousandth of a pixel, which is the program's finest step.
const rounding = 1e-9

pub fn are_equal(a: F64, b: F64) -> Bool { a.is_near(b, rounding) }

pub fn box_around(points: [Point]) -> Box {
  var box = Box { left: points[0].x, right: points[0].x, top: points[0].y, bottom: points[0].y }
  for it in points {
    box.left = min(box.left, it.x)
    box.right = max(box.right, it.x)
    box.top = min(box.top, it.y)
    box.bottom = max(box.bottom, it.y)
  }

  box
}

// The part that's in both boxes, which is empty if they only touch.
pub fn Box.within(self, other: Box) -> Box {
  Box {
    left: max(@left, other.left),
    right: min(@right, other.right),
    top: max(@top, other.top),
    bottom: min(@bottom, other.bottom),
  }
}

pub fn Box.is_empty(self) -> Bool { min(@right - @left, @bottom - @top) < rounding }

// An affine transform, with the standard's names for its six numbers.
pub data Matrix {
  a: F64 = 1.0,
  b: F64 = 0.0,
  c: F64 = 0.0,
  d: F64 = 1.0,
  e: F64 = 0.0,
  f: F64 = 0.0,
}

fn Matrix.apply(self, it: Point) -> Point {
  Point { x: @a * it.x + @c * it.y + @e, y: @b * it.x + @d * it.y + @f }
}

fn Matrix.times(self, inner: Matrix) -> Matrix {
  origin = @apply(Point { x: inner.e, y: inner.f })
  Matrix {
    a: @a * inner.a + @c * inner.b,
    b: @b * inner.a + @d * inner.b,
    c: @a * inner.c + @c * inner.d,
    d: @b * inner.c + @d * inner.d,
    e: origin.x,
    f: origin.y,
  }
}

fn transform(kind: Str, values: [F64]) -> Matrix {
  match (kind, values) {
    ("translate", [e]) => Matrix { e }
    ("translate", [e, f]) => Matrix { e, f }
    ("scale", [a, d]) => Matrix { a, d }
    ("rotate", [degrees, e, f]) => {
      angle = degrees.to_radians()
      turn = Matrix { a: angle.cos(), b: angle.sin(), c: -angle.sin(), d: angle.cos(), e, f }
      turn.times(Matrix { e: -e, f: -f })
    }
    else => panic("the viewer doesn't know the transform {kind} {values}")
  }
}

fn number(text: Str) -> F64 { text.to_float() else panic("{text} isn't a number") }
fn numbers(text: Str) -> List<F64> { text.replace(",", " ").words().map(it => number(it)) }

fn transforms(text: Str) -> Matrix {
  var matrix = Matrix {}
  for call in text.split(')') {
    if call.cut('(') is (kind, some(values)) {
      matrix = matrix.times(transform(kind.trim(), numbers(values)))
    }
  }

  matrix
}

const path_commands = ascii_set_where(c => c.is_letter())

// The corners of a path, with four straight lines for each curve.
fn trace_path(data: Str) -> List<Point> {
  var points = List<Point>(), pen = Point { x: 0.0, y: 0.0 }, control = pen
  arguments = data.split_in(path_commands)
  for index, command in data.bytes.filter(c => c.is_letter()) {
    values = numbers(arguments[index + 1])
    from = pen
    match (command, values[..]) {
      ('M', _) if index == 0 => for pair in values.chunks(2) {
        points.push(Point { x: pair[0], y: pair[1] })
      }
      ('L', [x, y]) => points.push(Point { x, y })
      ('H', [x]) => points.push(Point { ..from, x })
      ('V', [y]) => points.push(Point { ..from, y })
      ('Q', [via_x, via_y, x, y]) => {
        control = Point { x: via_x, y: via_y }
        points.append(curve(from, control, Point { x, y }))
      }
      ('q', [via_x, via_y, x, y]) => {
        control = Point { x: from.x + via_x, y: from.y + via_y }
        points.append(curve(from, control, Point { x: from.x + x, y: from.y + y }))
      }
      ('t', [x, y]) => {
        control = Point { x: 2.0 * from.x - control.x, y: 2.0 * from.y - control.y }
        points.append(curve(from, control, Point { x: from.x + x, y: from.y + y }))
      }
      ('z', []) => {}
      else => panic("the viewer doesn't know the path command {Char(command)} {values}")
    }

    pen = points[points.size - 1]
    if command is not ('Q' | 'q' | 't') { control = pen }
  }

  points
}

fn curve(from: Point, via: Point, to: Point) -> List<Point> {
  [0.25, 0.5, 0.75, 1.0].map(t => {
    s = 1.0 - t
    Point {
      x: s * s * from.x + 2.0 * s * t * via.x + t * t * to.x,
      y: s * s * from.y + 2.0 * s * t * via.y + t * t * to.y,
    }
  })
}

fn oval(x: F64, y: F64, half_width: F64, half_height: F64) -> List<Point> {
  List.filled_by(8, i => {
    angle = tau * F64(i) / 8.0
    Point { x: x + half_width * angle.cos(), y: y + half_height * angle.sin() }
  })
}

fn rectangle(x: F64, y: F64, width: F64, height: F64) -> List<Point> {
  right = x + width
  bottom = y + height
  [Point { x, y }, Point { x: right, y }, Point { x: right, y: bottom }, Point { x, y: bottom }]
}

fn value(tag: html.Tag, name: Str) -> F64 { number(tag.get(name) else "0") }

fn outline_of(tag: html.Tag) -> List<Point> {
  x = value(tag, "x") + value(tag, "cx") + value(tag, "dx")
  y = value(tag, "y") + value(tag, "cy")
  match tag.name {
    "path" => trace_path(tag.get("d") else "")
    "ellipse" => oval(x, y, value(tag, "rx"), value(tag, "ry"))
    "circle" => oval(x, y, value(tag, "r"), value(tag, "r"))
    "rect" | "svg" => rectangle(x, y, value(tag, "width"), value(tag, "height"))
    "text" => [Point { x, y }]
    else => []
  }
}

// The tokenizer gives every name in lowercase.
table known_attributes(element: Str) -> Str {
  "svg"              => "xmlns viewbox width height font-family"
  "g"                => "id class transform fill font-size font-style text-anchor display clip-path"
  "clippath"         => "id"
  "path"             => "d fill stroke"
  "ellipse"          => "cx cy rx ry fill opacity"
  "circle"           => "cx cy r fill opacity"
  "rect"             => "x y width height fill"
  "text"             => "x y dx font-size"
  "title"            => ""
  "lineargradient"   => "id gradientunits x2 y1 y2"
  "stop"             => "offset stop-color"
  "animatetransform" => "attributename type fill dur values"
  "set"              => "attributename to begin end"
  else               => panic("the viewer doesn't know <{element}>")
}

pub type Element {
  tag: html.Tag,
  matrix: Matrix,
  outline: Frozen<List<Point>>,
  values: List<List<F64>>,  // what an animation runs through
  words: Text = "",
  children: List<Element> = [],
}

fn read_element(take tag: html.Tag, edit tokens: html.Tokenizer) -> Element {
  known = known_attributes(tag.name)
  for (name, _) in tag.attributes {
    if not known.words().has(name) { panic("the viewer doesn't know {name} in <{tag.name}>") }
  }

  matrix = transforms(tag.get("transform") else "")
  outline = Frozen.of(outline_of(tag))
  values = (tag.get("values") else "").split(';').map(it => numbers(it))
  var element = Element { tag, matrix, outline, values }
  if element.tag.is_self_closing { return element }
  loop {
    match tokens.next() {
      some(:start(child)) => element.children.push(read_element(child, edit tokens))
      some(:text(words)) => element.words.add(words)
      some(:end(name)) if name == element.tag.name => return element
      else => panic("<{element.tag.name}> isn't closed")
    }
  }
}

pub fn open(document: Str) -> Element {
  var tokens = html.tokenizer(document)
  some(:start(tag)) = tokens.next() else panic("the document doesn't start with a tag")
  root = read_element(tag, edit tokens)
  if not document[tokens.position..].is_blank() { panic("the document goes on after its end") }

  if root.tag.get("xmlns") != "http://www.w3.org/2000/svg" { panic("the document isn't SVG") }

  // XML minds the case of a name, though the tokenizer doesn't.
  lowercase = document.lower_ascii()
  for name in [
    "viewBox", "clipPath", "linearGradient", "gradientUnits", "animateTransform", "attributeName",
  ] {
    if document.count(name) != lowercase.count(name.lower_ascii()) { panic("{name} is misspelled") }
  }

  page = root.page()
  is_unscaled = root.tag.get("viewbox") == "0 0 {page.right} {page.bottom}"
  if not is_unscaled { panic("the viewer only draws one unit to a pixel") }
  for link in document.split_text("fill='url(#")[1..] {
    id = link.cut(')').0
    if document.count("<linearGradient id='{id}'") != 1 { panic("{id} isn't just one gradient") }
  }

  root
}

pub fn Element.page(self) -> Box { box_around(@outline) }

fn Element.millis(self, name: Str) -> Int? {
  text = try @tag.get(name)
  text.strip_suffix("ms")?.to_int() else panic("the viewer doesn't know the time {text}")
}

// An animation's values are evenly spaced in time, and it moves steadily from each to the next.
// Once it's over, it only has an effect if it's frozen.
fn Element.animated_matrix(self, now: Int) -> Matrix? {
  duration = @millis("dur") else panic("an animation has no duration")
  if now >= duration and @tag.get("fill") != "freeze" { return none }
  progress = min(now, duration) * (@values.size - 1)
  from = @values[progress / duration]
  to = @values[progress.ceil_div(duration)]
  part = F64(progress % duration) / F64(duration)
  values = List.filled_by(from.size, i => from[i] + (to[i] - from[i]) * part)
  transform(@tag.get("type") else "translate", values)
}

// A group's own transform at this moment, or none if it isn't displayed.
fn Element.matrix_at(self, now: Int) -> Matrix? {
  var matrix = @matrix, is_displayed = @tag.get("display") != "none"
  for child in @children {
    match (child.tag.name[..], child.tag.get("attributename") else "") {
      ("animatetransform", "transform") => matrix = child.animated_matrix(now) else matrix
      ("set", "display") => {
        is_active = (child.millis("begin") else 0) <= now < (child.millis("end") else now + 1)
        if is_active { is_displayed = child.tag.get("to") != "none" }
      }
      (_, "") => {}
      (_, name) => panic("the viewer can't animate {name}")
    }
  }

  if is_displayed { matrix } else { none }
}

// From the space to the tilde.
const ascii_widths: List<Int> = [
  250, 333, 408, 500, 500, 833, 778, 180, 333, 333, 500, 564, 250, 333, 250, 278, 500, 500, 500,
  500, 500, 500, 500, 500, 500, 500, 278, 278, 564, 564, 564, 444, 921, 722, 667, 667, 722, 611,
  556, 722, 722, 333, 389, 722, 611, 889, 722, 722, 556, 722, 667, 556, 611, 722, 722, 944, 722,
  722, 611, 333, 278, 333, 469, 500, 333, 444, 500, 444, 500, 444, 333, 500, 500, 278, 278, 500,
  278, 778, 500, 500, 500, 500, 333, 389, 278, 500, 500, 722, 500, 500, 444, 480, 200, 480, 541,
]

// In thousandths of the font's size.
fn letter_width(letter: Char) -> Int {
  match letter {
    ' '..='~' => ascii_widths[Int(letter) - 32]
    'é' => 444
    'Ж' => 896
    '—' | '\u{3000}'..='\u{9fff}' => 1000
    '🌊' => 1248
    else => panic("the viewer doesn't know how wide {letter} is")
  }
}

// Something that's painted, with what it inherits from the groups around it.
pub data Shape {
  group: Text = "",  // the id of the nearest group that has one
  title: Text = "",  // the title of the nearest group that has one, as a landmark does
  fill: Text = "#000000",
  stroke: Text = "",
  opacity: F64 = 1.0,
  font_size: F64 = 16.0,
  anchor: Text = "start",
  words: Text = "",
  matrix: Matrix = Matrix {},
  clip: Box,
  outline: Frozen<List<Point>>,  // before the matrix. Words have one point, where they're set.
}

// Props, landmarks and the walker are drawn with y running upward. Land and water aren't.
pub fn Shape.is_flipped(self) -> Bool { @matrix.d < 0.0 }

// These five are measured on the page, and ignore the clip.
pub fn Shape.points(self) -> List<Point> { @outline.map(it => @matrix.apply(it)) }
pub fn Shape.box(self) -> Box { box_around(@points()) }
pub fn box_of(shapes: [Shape]) -> Box { box_around(shapes.flat_map(it => it.points())) }

// The room that words take in Times, which is the usual serif where there's no Georgia.
pub fn Shape.words_box(self) -> Box {
  width = @font_size * F64(@words.char_list().sum(it => letter_width(it))) / 1000.0
  at = @box()
  left = if @anchor == "middle" { at.left - width / 2.0 } else { at.left }
  Box {
    left,
    right: left + width,
    top: at.top - 0.9 * @font_size,
    bottom: at.top + 0.22 * @font_size,
  }
}

pub fn words_in(shapes: [Shape]) -> List<Text> {
  shapes.map(it => it.words).filter(it => not it.is_empty())
}

// A point is inside if a ray from it crosses the outline an odd number of times.
pub fn Shape.contains(self, x: F64, y: F64) -> Bool {
  points = @points()
  var is_inside = false
  for index, from in points {
    to = points[(index + 1) % points.size]
    if (from.y > y) != (to.y > y)
        and x < from.x + (to.x - from.x) * (y - from.y) / (to.y - from.y) {
      is_inside = not is_inside
    }
  }

  is_inside
}

fn Element.clip_outline(self, link: Str) -> Frozen<List<Point>> {
  clip = @children.first_where(
    it => it.tag.name == "clippath" and link == "url(#{it.tag.get("id") else ""})"
  ) else panic("there's no {link}")
  if clip.children[..] is [only] and only.tag.name == "rect" { return only.outline }
  panic("the viewer only clips to a rectangle")
}

fn Element.paint(self, root: Element, now: Int, inherited: Shape, edit shapes: List<Shape>) {
  matrix = @matrix_at(now) else return
  var shape = Shape { ..inherited, matrix: inherited.matrix.times(matrix), outline: @outline }
  if @tag.get("fill") is some(fill) { shape.fill = fill }
  if @tag.get("stroke") is some(stroke) { shape.stroke = stroke }
  if @tag.get("font-size") is some(size) { shape.font_size = number(size) }
  if @tag.get("text-anchor") is some(anchor) { shape.anchor = anchor }
  match @tag.name {
    "svg" => shape.clip = shape.clip.within(shape.box())
    "g" => {
      if @tag.get("id") is some(id) { shape.group = id }
      if @tag.get("clip-path") is some(link) {
        shape.clip = shape.clip.within(Shape { ..shape, outline: root.clip_outline(link) }.box())
      }

      if @children.first_where(it => it.tag.name == "title") is some(title) {
        shape.title = title.words
      }
    }
    "title" | "clippath" | "lineargradient" | "animatetransform" | "set" => return
    else => {
      shapes.push(Shape { ..shape, words: @words, opacity: number(@tag.get("opacity") else "1") })
      return
    }
  }

  // In Chromium an inner <svg> has a clock of its own, which setting the document's doesn't move.
  for child in @children {
    child.paint(root, if child.tag.name == "svg" { 0 } else { now }, shape, edit shapes)
  }
}

// All that the document shows so many milliseconds after it's opened, from the back to the front.
pub fn Element.shapes(self, now: Int = 0) -> List<Shape> {
  var shapes = List<Shape>()
  @paint(self, now, Shape { clip: @page(), outline: @outline }, edit shapes)
  shapes
}

// The red, green and blue of a color such as #ffd166 or #fff.
pub fn channels(color: Str) -> List<Int> {
  digits = color.strip_prefix("#") else panic("{color} isn't a plain color")
  digits.bytes.chunks(digits.size / 3).map(it => {
    level = Int(it.parse_digits(16) else panic("{color} isn't a color"))
    if it.size == 1 { level * 17 } else { level }
  })
}

// Whether one color is much lighter than the other.
pub fn have_contrast(a: Str, b: Str) -> Bool {
  (channels(a).sum() - channels(b).sum()).abs() > 3 * 128
}

// The color of the last stop that a gradient has passed at `x`. It has to run along the page.
pub fn Element.gradient_at(self, id: Str, x: F64) -> Text {
  gradient = @children.first_where(it => it.tag.get("id") == id) else panic("there's no {id}")
  if gradient.tag.get("gradientunits") != "userSpaceOnUse" { panic("{id} isn't in pixels") }
  part = x / value(gradient.tag, "x2")
  stop = gradient.children.last_where(it => value(it.tag, "offset") <= part)
  stop?.tag.get("stop-color") else panic("{id} has no stop before {x}")
}

// Leaves only the land of each layer, which is filled with a gradient. That's quick enough to draw
// on every frame.
pub fn Element.remove_all_but_land(edit self) {
  if @tag.name == "clippath" { return }
  for edit child in @children { child.remove_all_but_land() }
  @children.retain(it => match it.tag.name {
    "svg" | "g" => it.children.any(inner => inner.tag.name != "animatetransform")
    "path" => (it.tag.get("fill") else "").starts_with("url(")
    "clippath" | "animatetransform" => true
    else => false
  })
}

// Leaves out the window, so that the words below it are quick to read on every frame.
pub fn Element.remove_window(edit self) { @children.retain(it => it.tag.get("clip-path") is none) }

// Whether two pictures have the same shapes in the same places.
pub fn are_alike(a: [Shape], b: [Shape]) -> Bool {
  a.size == b.size and a.size.all_below(i => {
    (one, other) = (a[i].points(), b[i].points())
    a[i].fill == b[i].fill
      and a[i].opacity == b[i].opacity
      and a[i].words == b[i].words
      and one.size == other.size
      and one.size.all_below(
        j => are_equal(one[j].x, other[j].x) and are_equal(one[j].y, other[j].y)
      )
  })
}

fn sample(body: Str) -> Element {
  open(
    "<svg xmlns='http://www.w3.org/2000/svg' viewBox='0 0 99 50' width='99' height='50'>{body}</svg>"
  )
}

test "the viewer follows transforms, curves and clips" {
  picture = sample("""
    <g id='a' transform='translate(10 40) scale(2 -2)'><path d='M0,0 3,0 0,5z'/></g>
    <svg width='20' height='9'><path d='M0 8q4 -8 8 0t8 0z'/></svg>
    <g transform='rotate(90 1 1)'><rect x='1' y='1' width='4' height='2'/></g>
    """)

  [flag, wave, bar] = picture.shapes()[..] else panic("expected three shapes")
  expect flag.group == "a"
    and flag.box() == Box { left: 10.0, right: 16.0, top: 30.0, bottom: 40.0 }
  expect flag.contains(11.0, 38.0) and not flag.contains(15.0, 32.0)
  expect wave.box() == Box { left: 0.0, right: 16.0, top: 4.0, bottom: 12.0 }
  expect wave.clip == Box { left: 0.0, right: 20.0, top: 0.0, bottom: 9.0 }
  expect are_equal(bar.box().left, -1.0) and are_equal(bar.box().bottom, 5.0)
}

test "the viewer plays an animation, which snaps back at its end unless it's frozen" {
  fill = each("freeze", "remove")
  picture = sample("""
    <g transform='translate(1)'><rect width='1' height='1'/>
    <animateTransform attributeName='transform' type='translate' fill='{fill}' dur='80ms' values='0;4;6'/></g>
    <g display='none'><set attributeName='display' to='inline' begin='10ms' end='60ms'/><text>A</text></g>
    """)

  last = if fill == "freeze" { 6.0 } else { 1.0 }
  moments = [0, 10, 40, 60, 80, 999]
  expect moments.map(now => picture.shapes(now)[0].box().left) == [0.0, 1.0, 4.0, 5.0, last, last]
  expect moments.map(now => picture.shapes(now).count(it => it.words == "A")) == [0, 1, 1, 0, 0, 0]
}
