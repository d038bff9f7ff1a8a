// Scatters props over a strip.
import random { Rng }
import ./ground { Ground }
import ./layers { Layer }
import ./piece { Piece }
import ./props { Prop }
import ./song { Country }
import ./zones { Zone }

// What a prop is put on.
type Footing = land | water | track | sky

// Props that are drawn from one list, about `gap` pixels apart.
data Planting { footing: Footing, gap: Int, props: List<Prop> }

fn on(footing: Footing, gap: Int, take props: List<Prop>) -> Planting {
  Planting { footing, gap, props }
}

fn plantings(layer: Layer, country: Country) -> List<Planting> {
  match layer {
    :peaks => [on(:sky, 190, [:cloud, :cloud, :cloud, :gulls])]
    :far | :middle | :near => {
      spacing = if layer is :near { 2 } else { 1 }
      match country {
        :meadow => [on(:land, 46 * spacing, [:tree, :poplar, :bush, :sheep, :sheep, :haystack])]
        :forest => [on(:land, layer.gear * layer.gear / 40 + 5, [:pine, :pine, :tree])]
        :town => [on(:land, layer.gear * spacing, [:house, :house, :house, :house, :poplar])]
        :shore => [on(:water, 26, [:wave]), on(:water, 330 * spacing, [:dinghy])]
      }
    }
    :road => {
      roadside = match country {
        :meadow => on(:land, 70, [:fence, :flowers, :flowers, :tuft, :tuft, :sheep])
        :forest => on(:land, 56, [:bush, :bush, :tuft, :rock, :pine])
        :town => on(:land, 150, [:lamp, :lamp, :bush])
        :shore => on(:land, 90, [:rock, :tuft, :pebble])
      }

      [roadside, on(:track, 30, [:pebble])]
    }
    :verge => match country {
      :meadow => [on(:land, 60, [:tuft, :tuft, :flowers])]
      :forest => [on(:land, 70, [:tuft, :bush]), on(:land, 1100, [:giant])]
      :town => [on(:land, 160, [:fence, :flowers, :tuft])]
      :shore => [on(:land, 110, [:tuft, :tuft, :rock])]
    }
  }
}

// Chooses the y of a prop's foot, or none if the ground at this place doesn't suit it.
fn foothold(ground: Ground, footing: Footing, left: Int, right: Int, edit rng: Rng) -> Int? {
  layer = ground.layer
  match footing {
    :sky => rng.between(52, 124)
    :track => rng.between(layers.track_top + 4, layers.track_bottom - 2)
    :water => {
      is_open = ground.lowest(left, left) > layer.waterline
        and ground.lowest(right, right) > layer.waterline
      if is_open { layer.waterline + rng.between(6, 44) } else { none }
    }
    :land => {
      highest = ground.lowest(left, right) + 2
      lowest = min(highest + 22, layer.waterline)
      if highest <= lowest { rng.between(highest, lowest) } else { none }
    }
  }
}

fn sow(ground: Ground, zone: Zone, planting: Planting, edit rng: Rng, edit pieces: List<Piece>) {
  layer = ground.layer
  var x = zone.left + rng.below(planting.gap)
  while x < zone.right {
    figure = props.draw(planting.props[rng.below(planting.props.size)], edit rng)
    scale = layer.scale * rng.between(80, 112) / 100
    base = figure.reach * scale / 150
    if foothold(ground, planting.footing, max(x - base, 0), min(x + base, ground.width()), edit rng)
        is some(y) {
      pieces.push(Piece { layer, figure, x, y, scale })
    }

    x += rng.between(planting.gap / 2, planting.gap * 3 / 2)
  }
}

// Returns the props for one strip, from the back to the front.
pub fn scatter(ground: Ground, edit rng: Rng) -> List<Piece> {
  var pieces = List<Piece>()
  for zone in ground.zones {
    for planting in plantings(ground.layer, zone.country) {
      sow(ground, zone, planting, edit rng, edit pieces)
    }
  }

  pieces.sort_by(piece => piece.y)
  pieces
}
