// The ground, as it would look with the water taken away.
import shading { Rgb, Vec2, direction, fract, modulo, noise, sin, smoothstep, srgb, vec2 }
import ./fields { Fields, Ground }
import ./paint { Shot, square_random }
import ../model/crossing { Crossing }

pub fn color_at(at: Vec2, fields: Fields, shot: Shot) -> Rgb {
  (ground, slope) = fields.relief_at(at)
  ragged = noise(at * 0.9) * 0.6 + noise(at * 3.1) * 0.4 - 0.5
  bank = srgb(0x9a7b55) * (0.9 + ragged * 0.5)
  grassy = smoothstep(1.75, 2.05, ground.height + ragged * 0.7 - ground.looseness * 0.3)
  color = bank
    .mix(riverbed(at, ground, shot), smoothstep(0.3, 0.7, ground.looseness + ragged * 0.5))
    .mix(countryside(at, ground.height, ragged), grassy)
  color * paint.sunlight(slope * (1 - grassy * 0.6)).clamp(0.45, 1.5)
}

// Rippled sand, with stones wherever the flood has left them on top.
fn riverbed(at: Vec2, ground: Ground, shot: Shot) -> Rgb {
  wander = noise(at * vec2(0.35, 0.5)) * 9 + noise(at * 1.1) * 2.5
  ripple = sin(at.x * 6.5 + wander) * smoothstep(0.2, 0.08, shot.pixel)
  sand = srgb(0xdcc08a).mix(srgb(0xeedcb0), noise(at * vec2(0.1, 0.3)))
    * (0.95 + ripple * 0.05 + noise(at * 9) * 0.08)

  // Each small square holds one stone, or none.
  spot = at.rotate(direction(0.5)) * 2.6
  (size, tone) = (square_random(spot, 1), square_random(spot, 2))
  offset = spot.map(fract) - vec2(0.4 + size * 0.2, 0.4 + tone * 0.2)
  if square_random(spot) > ground.armor * 1.5 + 0.01 { return sand }
  stone = srgb(0x6b6f78).mix(srgb(0xc4b8a8), tone) * (1 - (offset.x + offset.y) * 1.1)
  sand.mix(stone, shot.cover((offset.length() - 0.24 - size * 0.16) / 2.6))
}

// The low ground is water meadow, and the high ground is farmed.
fn countryside(at: Vec2, height: F32, ragged: F32) -> Rgb {
  meadow = srgb(0x5f9443).mix(srgb(0x93b354), noise(at * 0.17) * 0.7 + noise(at * 0.5) * 0.3)
  flowers = smoothstep(0.86, 0.93, noise(at * 5.3)) * smoothstep(0.5, 0.8, noise(at * 0.23))
  wild = meadow.mix(srgb(0xf7efb0), flowers)
  from_road = distance_to_road(at.x)
  farmed = smoothstep(6, 6.3, height + ragged * 0.3) * smoothstep(3.3, 3.7, from_road + ragged)
  ruts = smoothstep(0.25, 0.05, (from_road - 0.45).abs())
  road = smoothstep(1.25, 1.05, from_road + ragged * 0.3) * smoothstep(4, 4.5, height)
  wild.mix(farmland(at, meadow), farmed).mix(srgb(0xd3b98a) * (1 - ruts * 0.2), road)
    * (1 + ragged * 0.22)
}

// The roads are evenly spaced along the valley.
pub fn distance_to_road(x: F32) -> F32 {
  (first, spacing) = (F32(Crossing.ford.column), F32(Crossing.bend.column - Crossing.ford.column))
  (modulo(x - first + spacing / 2, spacing) - spacing / 2).abs()
}

const crops = [srgb(0xcbb669), srgb(0x7ea64b), srgb(0xa9b957), srgb(0x94805a), srgb(0x6c9c4e)]

// Fields lie in staggered rows, with hedges between them.
fn farmland(at: Vec2, meadow: Rgb) -> Rgb {
  turned = at.rotate(direction(0.16)) / vec2(15, 10)
  plot = turned + vec2(square_random(vec2(0, turned.y)), 0)
  crop = crops[(square_random(plot, 3) * 5).to_int_clamped(0, 4)]
  furrows = sin(if square_random(plot, 4) > 0.5 { plot.x * 130 } else { plot.y * 90 })
  inset = -paint.box((plot.map(fract) - vec2(0.5, 0.5)) * vec2(15, 10), vec2(7.5, 5))
  hedge = smoothstep(0.42, 0.3, inset + (noise(at * 2.2) - 0.5) * 0.45)
  meadow
    .mix(crop * (0.95 + furrows * 0.07), smoothstep(0.55, 0.8, inset))
    .mix(srgb(0x356b35) * (0.7 + noise(at * 4) * 0.6), hedge)
}
