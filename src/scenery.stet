// Scatters props over a strip, and clears away any that would hide a landmark or a sign.
import random { Rng }
import ./ground { Ground }
import ./layers { Layer, Ticks, in_window, subpixels_per_pixel, ticks_per_pace }
import ./marks { Mark }
import ./piece { Box, Piece }
import ./props { Prop }
import ./signs
import ./song { Country, Sign, Song }
import ./zones { Zone }

// What a prop is put on.
type Footing = land | water | track | sky

// Props that are drawn from one list, about `gap` pixels apart.
data Planting { footing: Footing, gap: Int, props: List<Prop> }

fn on(footing: Footing, gap: Int, take props: List<Prop>) -> Planting {
  Planting { footing, gap, props }
}

fn plantings(layer: Layer, country: Country) -> List<Planting> {
  match layer {
    :peaks => [on(:sky, 190, [:cloud, :cloud, :cloud, :gulls])]
    :far | :middle | :near => {
      spacing = if layer is :near { 2 } else { 1 }
      match country {
        :meadow => [on(:land, 46 * spacing, [:tree, :poplar, :bush, :sheep, :sheep, :haystack])]
        :forest => [on(:land, layer.gear * layer.gear / 40 + 5, [:pine, :pine, :tree])]
        :town => [on(:land, layer.gear * spacing, [:house, :house, :house, :house, :poplar])]
        :shore => [on(:water, 26, [:wave]), on(:water, 330 * spacing, [:dinghy])]
      }
    }
    :road => {
      roadside = match country {
        :meadow => on(:land, 70, [:fence, :flowers, :flowers, :tuft, :tuft, :sheep])
        :forest => on(:land, 56, [:bush, :bush, :tuft, :rock, :pine])
        :town => on(:land, 150, [:lamp, :lamp, :bush])
        :shore => on(:land, 90, [:rock, :tuft, :pebble])
      }

      [roadside, on(:track, 30, [:pebble])]
    }
    :verge => match country {
      :meadow => [on(:land, 60, [:tuft, :tuft, :flowers])]
      :forest => [on(:land, 70, [:tuft, :bush]), on(:land, 1100, [:giant])]
      :town => [on(:land, 160, [:fence, :flowers, :tuft])]
      :shore => [on(:land, 110, [:tuft, :tuft, :rock])]
    }
  }
}

// Chooses the y of a prop's foot, or none if the ground at this place doesn't suit it.
fn foothold(ground: Ground, footing: Footing, left: Int, right: Int, edit rng: Rng) -> Int? {
  layer = ground.layer
  match footing {
    :sky => rng.between(52, 124)
    :track => rng.between(layers.track_top + 4, layers.track_bottom - 2)
    :water => {
      is_open = ground.lowest(left, left) > layer.waterline
        and ground.lowest(right, right) > layer.waterline
      if is_open { layer.waterline + rng.between(6, 44) } else { none }
    }
    :land => {
      highest = ground.lowest(left, right) + 2
      lowest = min(highest + 22, layer.waterline)
      if highest <= lowest { rng.between(highest, lowest) } else { none }
    }
  }
}

fn sow(ground: Ground, zone: Zone, planting: Planting, edit rng: Rng, edit pieces: List<Piece>) {
  layer = ground.layer
  var x = zone.left + rng.below(planting.gap)
  while x < zone.right {
    figure = props.draw(planting.props[rng.below(planting.props.size)], edit rng)
    scale = layer.scale * rng.between(80, 112) / 100
    base = figure.reach * scale / 150
    if foothold(ground, planting.footing, max(x - base, 0), min(x + base, ground.width()), edit rng)
        is some(y) {
      pieces.push(Piece { layer, figure, x, y, scale })
    }

    x += rng.between(planting.gap / 2, planting.gap * 3 / 2)
  }
}

// Returns the props for one strip, from the back to the front.
pub fn scatter(ground: Ground, edit rng: Rng) -> List<Piece> {
  var pieces = List<Piece>()
  for zone in ground.zones {
    for planting in plantings(ground.layer, zone.country) {
      sow(ground, zone, planting, edit rng, edit pieces)
    }
  }

  pieces.sort_by(piece => piece.y)
  pieces
}

fn hides_any(piece: Piece, all: [Mark]) -> Bool {
  claim result == not every mark in all { mark.is_clear_of(piece) }

  for mark in all {
    if mark.is_hidden_by(piece) { return true }
  }

  false
}

pub fn clear_views(take pieces: List<Piece>, all: [Mark]) -> List<Piece> {
  claim every piece in result {
    every mark in all { mark.is_clear_of(piece) }
  }

  // Nothing else is cleared away, and the rest keep their order.
  claim result == (old pieces).filter(piece => every mark in all { mark.is_clear_of(piece) })

  var kept = List<Piece>()
  for piece in take pieces {
    if not hides_any(piece, all) { kept.push(piece) }
  }

  kept
}

// With the crank at this position, the piece is in front of the sign, and its box meets the board
// inside the window. The board is 180 pixels wide, and fills the rows from 328 to 372.
spec fn covers_board(piece: Piece, sign: Sign, crank: Int) -> Bool {
  middle = 480 * 10_000 + (sign.paces * 10_000 - crank) * Layer.road.gear
  left = max(in_window(piece.layer, piece.left(), crank), middle - 90 * 10_000)
  right = min(in_window(piece.layer, piece.right(), crank), middle + 90 * 10_000)
  piece.layer.gear > Layer.road.gear
    and piece.top() < 372
    and 328 < piece.y
    and max(left, 0) < min(right, 960 * 10_000)
}

// The piece covers no sign at that sign's distance, on the song's first frame or its last, or in a
// pause. The crank is still from the start of a pause to its end.
pub spec fn leaves_signs_clear(piece: Piece, song: Song, positions: [Ticks]) -> Bool {
  song.length < positions.size and every sign in song.signs {
    not covers_board(piece, sign, sign.paces * 10_000)
      and not covers_board(piece, sign, positions[0])
      and not covers_board(piece, sign, positions[song.length])
      and every pause in song.pauses {
        pause.from < positions.size and not covers_board(piece, sign, positions[pause.from])
      }
  }
}

// The columns of the window that a box fills, in subpixels.
data Columns { left: Int, right: Int }

fn columns(layer: Layer, box: Box, crank: Ticks) -> Columns {
  left = box.left * subpixels_per_pixel - layer.shift(crank)
  right = box.right * subpixels_per_pixel - layer.shift(crank)
  Columns { left: max(left, 0), right: min(right, layers.window_width * subpixels_per_pixel) }
}

fn Columns.meet(self, other: Columns) -> Bool { max(@left, other.left) < min(@right, other.right) }

fn hides_a_sign(piece: Piece, all: [Sign], rests: [Ticks]) -> Bool {
  claim result == not every sign in all {
    not covers_board(piece, sign, sign.paces * 10_000)
      and every rest in rests { not covers_board(piece, sign, rest) }
  }

  if not piece.layer.is_nearer_than(:road) { return false }
  box = piece.box()
  if box.top >= signs.board_bottom or box.bottom <= signs.board_top { return false }

  for sign in all {
    crank = sign.paces * ticks_per_pace
    if columns(piece.layer, box, crank).meet(columns(:road, signs.board_box(sign), crank)) {
      return true
    }
  }

  for rest in rests {
    own = columns(piece.layer, box, rest)
    if own.left >= own.right { continue }  // It's out of the window, as it is at most rests.
    for sign in all {
      if own.meet(columns(:road, signs.board_box(sign), rest)) { return true }
    }
  }

  false
}

pub fn clear_boards(take pieces: List<Piece>, song: Song, positions: [Ticks]) -> List<Piece> {
  proved require song.length < positions.size
  proved require every pause in song.pauses { pause.from < positions.size }
  claim every piece in result { leaves_signs_clear(piece, song, positions) }

  // Nothing else is cleared away, and the rest keep their order.
  claim result == (old pieces).filter(piece => leaves_signs_clear(piece, song, positions))

  var rests = song.pauses.map(pause => positions[pause.from])
  rests.push(positions[0])
  rests.push(positions[song.length])

  var kept = List<Piece>()
  for piece in take pieces {
    if not hides_a_sign(piece, song.signs, rests) { kept.push(piece) }
  }

  kept
}
