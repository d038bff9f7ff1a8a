// Lays the song's stretches of country along a strip.
import ./layers { Layer, Ticks, ticks_per_pace }
import ./song { Country, Stretch }

pub data Zone { country: Country, left: Int, right: Int } where left < right

// Returns zones that cover the strip from end to end. The window looks back past the start and on
// past the end, so a stretch that the journey starts or ends in runs to that edge.
pub fn lay_out(layer: Layer, stretches: [Stretch], end: Ticks) -> List<Zone> {
  claim result.size > 0 and result[result.size - 1].right == layer.strip_width(end)

  width = layer.strip_width(end)
  ordered = stretches.sorted_by(it => it.from)
  var zones = List<Zone>(), covered = 0
  for index, stretch in ordered {
    is_last = index == ordered.size - 1
      and stretch.from * ticks_per_pace <= end <= stretch.to * ticks_per_pace
    left = if stretch.from == 0 { 0 } else { layer.strip_x(stretch.from) }
    right = if is_last { width } else { min(layer.strip_x(stretch.to), width) }
    if left >= width { break }
    if covered < left {
      zones.push(Zone { country: :meadow, left: covered, right: left })
    }

    zones.push(Zone { country: stretch.country, left, right })
    covered = right
  }

  if covered < width {
    zones.push(Zone { country: :meadow, left: covered, right: width })
  }

  zones
}

fn summary(stretches: [Stretch]) -> Text {
  zones = lay_out(:far, stretches, 100 * ticks_per_pace)
  zones.map(it => "{it.country.name} {it.left}-{it.right}").join(", ")
}

test "meadow fills the gaps, and the first and last stretches run to the edges" {
  forest = Stretch { country: :forest, from: 0, to: 10 }
  shore = Stretch { country: :shore, from: 50, to: 100 }
  expect summary([]) == "meadow 0-1760"
  expect summary([shore, forest]) == "forest 0-560, meadow 560-880, shore 880-1760"
  expect summary([Stretch { ..shore, to: 99 }]) == "meadow 0-880, shore 880-1272, meadow 1272-1760"
}

test "country that the journey never reaches is seen ahead, if it's near enough" {
  town = Stretch { country: :town, from: 110, to: 999 }
  expect summary([town]) == "meadow 0-1360, town 1360-1760"
  expect summary([Stretch { ..town, from: 160 }]) == "meadow 0-1760"
}
