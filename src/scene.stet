// The whole landscape, and the cranking that goes with it. Every picture is drawn from a Scene.
import random
import ./cover
import ./crank { Crank }
import ./ground { Ground }
import ./layers { Layer, Ticks }
import ./marks { Mark }
import ./piece { Piece }
import ./scenery
import ./signs { Signpost }
import ./song { Song }
import ./zones

pub type Scene {
  pub readonly song: Song,
  pub readonly crank: Crank,
  pub readonly grounds: List<Ground>,  // from the back to the front
  pub readonly marks: List<Mark>,
  pub readonly signposts: List<Signpost>,
  pub readonly scenery: List<Piece>,
}
  // The crank meets each cue, rests in each pause and keeps its limits.
  claim crank.plays(@song, @crank.positions)
  // Each layer has one strip, and a later strip is nearer and so is geared higher.
  claim @grounds.size == 6 and every i in 0..6 { Int(@grounds[i].layer) == i }
  // No strip runs out before the song does.
  claim every ground in @grounds {
    every position in @crank.positions {
      layers.in_window(ground.layer, ground.width(), position) >= 960 * 10_000
    }
  }
  // Every landmark is there, on the layer that was asked for.
  claim @marks.size == @song.landmarks.size and every i in 0..@marks.size {
    @marks[i].landmark == @song.landmarks[i] and @marks[i].piece.layer == @song.landmarks[i].layer
  }
  // On its cue frame, the crank is at its distance and it's in the middle of the window.
  claim every it in @marks {
    it.landmark.frame < @crank.positions.size
      and @crank.positions[it.landmark.frame] == it.landmark.paces * 10_000
      and it.piece.is_centered(@crank.positions[it.landmark.frame])
  }
  // No other landmark covers it then.
  claim cover.are_all_in_view(@marks)
  // Nor does a sign.
  claim cover.are_clear_of_signs(@marks, @signposts)
  // Nor does a tree, a house or any other prop.
  claim every piece in @scenery { cover.leaves_landmarks_clear(piece, @marks) }
  // Nor does a nearer hill.
  claim every it in @marks {
    every ground in @grounds {
      if ground.layer.is_nearer_than(it.piece.layer) {
        every y in ground.heights { y > it.piece.y }
      }
    }
  }
  // Nor does nearer water, the track or the walker.
  claim every it in @marks { it.is_above_foreground() }
  // Every sign is there, on the road's strip.
  claim @signposts.size == @song.signs.size and every i in 0..@signposts.size {
    @signposts[i].sign == @song.signs[i] and @signposts[i].piece.layer is :road
  }
  // The crank gets as far as its distance, and it's in the middle of the window there.
  claim every it in @signposts {
    it.sign.paces * 10_000 <= @crank.positions[@song.length]
      and it.piece.is_centered(it.sign.paces * 10_000)
  }
  // No prop covers its board there, in a pause, or on the song's first frame or its last.
  claim every piece in @scenery { cover.leaves_signs_clear(piece, @song, @crank.positions) }

pub fn compose(take song: Song) -> Scene {
  proved require song.is_in_order()
  claim if succeeds { result.song == old song }
  claim if fails crank.Unplayable(_) {
    every way: List<Ticks> { not crank.plays(old song, way) }
  }

  // The scene has the planner's cranking, in which signs have no say.
  claim if succeeds { result.crank == crank.plan(old song) }

  // A sign is only refused for its distance if that cranking stops short of it.
  claim if fails signs.Unreached(_) {
    any it in (old song).signs { it.paces * 10_000 > crank.plan(old song).end() }
  }

  // Only the proved check refuses landmarks for cover, and it's shown each of them just once.
  claim if fails cover.Covered(_) {
    cover.check_landmarks called and cover.check_landmarks never returned _
  }

  claim before cover.check_landmarks(_, posts) {
    posts.size == (old song).signs.size
      and every i in 0..posts.size { posts[i].sign == (old song).signs[i] }
  }

  claim before cover.check_landmarks(all, _) {
    all.size == (old song).landmarks.size
      and every i in 0..all.size { all[i].landmark == (old song).landmarks[i] }
  }

  turning = crank.plan(song)
  signs.check_reached(song.signs, turning.end())

  var placed = List<Mark>()
  for landmark in song.landmarks { placed.push(marks.place(landmark)) }
  signposts = song.signs.map(sign => signs.place(sign))
  cover.check_landmarks(placed, signposts)

  var grounds = List<Ground>(), props = List<Piece>()
  for layer in Layer.all {
    var rng = random.stream(song.seed, Int(layer))
    residents = placed.filter(mark => mark.piece.layer == layer)
    land = Ground(layer, zones.lay_out(layer, song.stretches, turning.end()), residents, edit rng)
    props.append(scenery.scatter(land, edit rng))
    grounds.push(land)
  }

  cleared = cover.clear_scenery(props, placed, song, turning.positions)
  Scene { song, crank: turning, grounds, marks: placed, signposts, scenery: cleared }
}
