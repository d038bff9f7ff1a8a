// The pictures that fill the landscape. No two of a kind come out quite the same.
import random { Rng }
import ./figure { Figure, Paint }

pub type Prop =
  | pine
  | tree
  | poplar
  | giant  // a tree that stands taller than the hills
  | bush
  | house
  | haystack
  | sheep
  | fence
  | lamp
  | rock
  | tuft
  | flowers
  | pebble
  | wave
  | dinghy
  | cloud
  | gulls

fn pick(edit rng: Rng, paints: [Paint]) -> Paint { paints[rng.below(paints.size)] }

pub fn draw(prop: Prop, edit rng: Rng) -> Figure {
  var it = Figure()
  match prop {
    :pine => pine(edit it, edit rng, trunk: 7, tiers: rng.between(3, 4), width: 30)
    :giant => pine(edit it, edit rng, trunk: 78, tiers: 5, width: 70)
    :tree => {
      it.taper(:bark, 0, 0, 6, 4, 24)
      foliage(edit it, edit rng, 32, 13)
    }
    :poplar => {
      height = rng.between(22, 30)
      it.block(:bark, 0, 0, 2, 12)
      it.oval(:fir, 0, height + 6, 8, height)
      it.oval(:moss, 2, height + 9, 5, height - 6)
    }
    :bush => foliage(edit it, edit rng, 8, 7)
    :house => house(edit it, edit rng)
    :haystack => {
      it.block(:bark, 0, 18, 2, 8)
      it.polygon(:straw, [(-12, 0), (-12, 9), (-7, 18), (0, 22), (7, 18), (12, 9), (12, 0)])
    }
    :sheep => {
      for x in [-4, 4] { it.block(:ink, x, 0, 2, 5) }
      it.oval(:white, 0, 8, 8, 5)
      it.oval(:ink, 16 * rng.below(2) - 8, rng.between(4, 11), 3, 2)
    }
    :fence => {
      posts = rng.between(1, 3)
      for y in [5, 11] { it.block(:wood, 0, y, posts * 32 + 8, 2) }
      for post in -posts..=posts { it.block(:bark, post * 16, 0, 2, rng.between(15, 18)) }
    }
    :lamp => {
      it.taper(:ink, 0, 0, 4, 2, 44)
      it.taper(:lamp, 0, 44, 4, 8, 8)
      it.gable(:ink, 0, 52, 12, 4)
    }
    :rock => {
      top = (rng.between(-4, 2), rng.between(7, 12))
      it.polygon(:shade, [(-11, 0), (-8, 5), top, (8, 6), (12, 0)])
      it.polygon(:stone, [top, (8, 6), (12, 0), (2, 0)])
    }
    :tuft => for x in -2..=2 {
      tip = (x * 4 + rng.between(-2, 2), rng.between(7, 15))
      it.polygon(pick(edit rng, [:moss, :leaf]), [(x * 2 - 1, 0), (x * 2 + 1, 0), tip])
    }
    :flowers => {
      petals = pick(edit rng, [:white, :lamp, :red, :rose])
      for x in [-6, 0, 6] {
        height = rng.between(6, 14)
        it.polygon(:fir, [(x / 2 - 1, 0), (x / 2, 0), (x, height)])
        it.disc(petals, x, height, 2)
      }
    }
    :pebble => it.oval(pick(edit rng, [:sand, :stone, :straw]), 0, 1, rng.between(2, 7), 1)
    :wave => {
      half = rng.between(7, 16)
      it.polygon(:foam, [(-half, 0), (-2, 1), (1, 3), (4, 1), (half, 0)])
    }
    :dinghy => {
      it.polygon(pick(edit rng, [:white, :rust, :cream]), [(1, 6), (1, 32), (16, 6)])
      it.polygon(:white, [(-1, 6), (-1, 26), (-11, 6)])
      it.taper(:bark, 1, 0, 20, 30, 5)
    }
    :cloud => cloud(edit it, edit rng)
    :gulls => for i in -1..=1 {
      x = i * 20
      y = rng.between(0, 22)
      it.polygon(:slate, [
        (x - 8, y + 4),
        (x - 3, y + 3),
        (x, y),
        (x + 3, y + 3),
        (x + 8, y + 4),
        (x + 3, y + 5),
        (x, y + 2),
        (x - 3, y + 5),
      ])
    }
  }

  it
}

fn pine(edit it: Figure, edit rng: Rng, trunk: Int, tiers: Int, width: Int) {
  rise = width * 2 / 5
  needles = pick(edit rng, [:pine, :pine, :fir])
  it.taper(:bark, 0, 0, width / 7, width / 12, trunk + rise)
  for tier in 0..tiers {
    span = width - tier * width / (tiers + 2)
    y = trunk + tier * rise
    it.gable(needles, 0, y, span, rise * 2)
    it.polygon(if needles is :pine { :fir } else { :moss }, [
      (span / 5, y),
      (span / 2, y),
      (0, y + rise * 2),
    ])
  }
}

fn foliage(edit it: Figure, edit rng: Rng, y: Int, radius: Int) {
  (dark, light): (Paint, Paint) = if rng.below(2) == 0 { (:fir, :moss) } else { (:moss, :leaf) }
  for side in [-1, 1] {
    it.disc(dark, side * radius * 3 / 4, y, radius - rng.below(3))
  }

  it.disc(dark, rng.between(-2, 2), y + radius * 3 / 4, radius)
  it.disc(light, radius / 3, y + radius * 3 / 4, radius * 2 / 3)
}

fn house(edit it: Figure, edit rng: Rng) {
  bays = rng.between(2, 3)
  floors = rng.between(1, 2)
  width = bays * 10 + 6
  height = floors * 12 + 6
  roof = pick(edit rng, [:slate, :rust, :wood, :slate])
  it.block(:shade, width / 4, height, 4, 17)
  it.block(pick(edit rng, [:cream, :cream, :rose, :sand, :stone]), 0, 0, width, height)
  it.taper(roof, 0, height, width + 6, if bays == 2 { 0 } else { width - 12 }, rng.between(12, 16))

  door = rng.below(bays)
  for bay in 0..bays {
    x = bay * 10 - (bays - 1) * 5
    for floor in 0..floors {
      if floor == 0 and bay == door {
        it.block(:bark, x, 0, 6, 12)
      } else {
        it.block(pick(edit rng, [:slate, :slate, :lamp]), x, floor * 12 + 7, 4, 6)
      }
    }
  }
}

fn cloud(edit it: Figure, edit rng: Rng) {
  puffs = rng.between(1, 2)
  it.oval(:white, 0, 9, puffs * 26 + 34, 9)
  for i in -puffs..=puffs {
    radius = rng.between(17, 23) - i.abs() * 5
    it.oval(:white, i * 24, radius + 2, radius + 7, radius)
  }
}

test "every prop can be drawn, whatever the seed" (prop: Prop, seed: Int) {
  var rng = random.new(seed)
  picture = draw(prop, edit rng)
  expect picture.reach > 0 and picture.height > 0
}
