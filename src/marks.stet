// Puts each landmark on its strip.
import ./layers { Layer }
import ./piece { Piece }
import ./sights
import ./song { Landmark }
import ./walker

// A landmark, with the piece that shows it.
pub data Mark { landmark: Landmark, piece: Piece }

// The ground is leveled to this line under each landmark that's on land.
pub fn terrace(layer: Layer) -> Int { (layer.crest + layer.valley) / 2 }

// Its foot is higher in the window than any nearer water, the track and the top of the walker's
// hat.
pub spec fn Mark.is_above_foreground(self) -> Bool {
  @piece.y < layers.track_top and @piece.y < walker.top_y and every front: Layer {
    if front.is_nearer_than(@piece.layer) { @piece.y < front.waterline }
  }
}

pub fn place(landmark: Landmark) -> Mark {
  claim result.landmark == landmark and result.piece.layer == landmark.layer
  claim result.piece.is_centered(landmark.paces * 10_000)
  claim every front: Layer {
    if front.is_nearer_than(landmark.layer) { result.piece.y < front.crest }
  }

  claim result.is_above_foreground()

  layer = landmark.layer
  level = if sights.is_afloat(landmark.sight) { layer.waterline } else { terrace(layer) }
  figure = sights.draw(landmark.sight)
  x = layer.strip_x(landmark.paces)
  Mark { landmark, piece: Piece { layer, figure, x, y: level + 4, scale: layer.scale } }
}
