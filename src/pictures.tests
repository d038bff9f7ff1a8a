// Opens a scene's pictures in the viewer, for the tests that look at them.
import ./layers { Layer }
import ./playback { Playback }
import ./scene { Scene }
import ./show
import ./strips
import ./timing { Frame }
import ./viewer { Element, Shape }

pub const frame_millis = 40

pub fn still_shapes(landscape: Scene, frame: Frame) -> List<Shape> {
  viewer.open(show.still(landscape, frame)).shapes()
}

pub fn open_animation(landscape: Scene) -> Element { viewer.open(show.animation(landscape)) }

pub fn open_rehearsal(landscape: Scene, passage: Playback) -> Element {
  viewer.open(show.rehearsal(landscape, passage))
}

pub fn open_strip(landscape: Scene, layer: Layer) -> Element {
  viewer.open(strips.strip(landscape, landscape.grounds[Int(layer)]))
}
