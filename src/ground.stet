// The hills and the water of one strip.
import random
import ./layers { Layer, window_height }
import ./marks { Mark }
import ./sights
import ./zones { Zone }

pub const step = 20  // The ground has a height at every multiple of this many pixels.

// A part of the strip, from left to right.
pub data Span { left: Int, right: Int }

pub type Ground {
  pub readonly layer: Layer,
  pub readonly zones: List<Zone>,
  pub readonly heights: List<Int>,  // as y, so a hilltop is the lowest number
  pub readonly waters: List<Span>,
}
  claim every y in @heights { y >= @layer.crest }
  // The skyline, which stops short of the last height, still reaches the strip's end.
  claim @zones.size > 0 and (@heights.size - 2) * step >= @zones[@zones.size - 1].right

fn ease(t: F64) -> F64 { t * t * (3.0 - 2.0 * t) }

// A line that wanders between 0 and 1, and turns at every `period` samples, high and low in turn.
fn wander(seed: u64, count: Size, period: Int, is_jagged: Bool) -> List<F64> {
  var rng = random.new(seed)
  turns = List.filled_by(count / period + 2, i => (F64(i % 2) + rng.float()) / 2.0)
  List.filled_by(count, i => {
    part = F64(i % period) / F64(period)
    blend = if is_jagged { part } else { ease(part) }
    turns[i / period] * (1.0 - blend) + turns[i / period + 1] * blend
  })
}

fn hills(layer: Layer, edit rng: random.Rng, count: Size) -> List<F64> {
  is_jagged = layer is :peaks
  broad = wander(rng.next(), count, if is_jagged { 5 } else { 11 }, is_jagged)
  fine = wander(rng.next(), count, if is_jagged { 3 } else { 7 }, is_jagged)
  rise = F64(layer.valley - layer.crest)
  List.filled_by(count, i => F64(layer.valley) - rise * (0.85 * broad[i] + 0.15 * fine[i]))
}

// Brings the span to the level `y`, with a slope of this width on each side.
fn level(edit heights: List<F64>, span: Span, y: Int, slope: Int) {
  for i in max((span.left - slope) / step, 0)..min((span.right + slope) / step + 1, heights.size) {
    outside = max(max(span.left - i * step, i * step - span.right), 0)
    if outside < slope {
      kept = ease(F64(outside) / F64(slope))
      heights[i] = heights[i] * kept + F64(y) * (1.0 - kept)
    }
  }
}

fn around(mark: Mark, margin: Int) -> Span {
  Span { left: mark.piece.box().left - margin, right: mark.piece.box().right + margin }
}

// Water lies along the shore, and under anything afloat. Spans that meet become one.
fn find_waters(layer: Layer, zones: [Zone], residents: [Mark]) -> List<Span> {
  var waters = List<Span>()
  if layer.waterline >= window_height { return waters }

  shores =
    zones.filter(it => it.country is :shore).map(it => Span { left: it.left, right: it.right })
  ponds = residents.filter(it => sights.is_afloat(it.landmark.sight)).map(it => around(it, step))
  for span in (shores + ponds).sorted_by(it => it.left) {
    if edit waters.last() is some(last) and span.left <= last.right + 4 * step {
      last.right = max(last.right, span.right)
    } else {
      waters.push(span)
    }
  }

  waters
}

// `residents` are the landmarks on this layer. One that's on land gets a knoll, which in the water
// is an island.
pub fn Ground.new(
  layer: Layer,
  take zones: List<Zone>,
  residents: [Mark],
  edit rng: random.Rng,
) -> Ground {
  claim result.layer == layer and result.zones == old zones

  count = zones[zones.size - 1].right / step + 3
  var heights = hills(layer, edit rng, count)
  waters = find_waters(layer, zones, residents)
  for span in waters { level(edit heights, span, layer.waterline + 2, 110) }
  for mark in residents {
    if not sights.is_afloat(mark.landmark.sight) {
      level(edit heights, around(mark, step), marks.terrace(layer), 70)
    }
  }

  pixels = heights.map(y => y.round().to_int_clamped(layer.crest, window_height))
  Ground { layer, zones, heights: pixels, waters }
}

pub fn Ground.width(self) -> Int { @zones[@zones.size - 1].right }

// The y of the lowest ground between two places on the strip.
pub fn Ground.lowest(self, left: Int, right: Int) -> Int {
  nearby = @heights[max(left, 0) / step..min(right.ceil_div(step) + 1, @heights.size)]
  nearby.max() else panic("the span is on the strip")
}
