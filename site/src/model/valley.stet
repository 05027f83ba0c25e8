// The shape of the valley before any flood. Places are in cells, and heights are in meters.
import shading { Vec2, mix, noise, smoothstep, vec2 }
import ./bed { Bed, Floor, Grain }
import ./crossing { Crossing }
import ./grid { Cell }
import ./layer { Count }

const bench_height: F32 = 2.5
const road_height: F32 = 7.5
const deepest_sand: F32 = 7

// The channel at one place along the river. `lean` is from -1 to 1, and says how far its deepest
// line is toward the north or the south bank. `stoniness` is the share of the bed that's gravel.
data Reach { middle: F32, half_width: F32, lean: F32, stoniness: F32 }
Reach is vector

fn reach(middle: F32, half_width: F32, lean: F32, stoniness: F32) -> Reach {
  Reach { middle, half_width, lean, stoniness }
}

const reach_length: F32 = 32

// These are `reach_length` apart, and begin half of that before the upstream edge.
const reaches = [
  reach(28, 15, 0, 0.06),
  reach(28, 15, 0, 0.06),
  reach(29, 13.5, 0.3, 0.06),  // Miller's Ford
  reach(32, 12.5, 0.8, 0.06),
  reach(22, 12.5, -1, 0.06),  // Heron Bend
  reach(28, 12, -0.2, 0.07),
  reach(31, 9.5, 0.2, 0.08),  // The Narrows
  reach(28, 13.5, -0.3, 0.06),
  reach(28, 18.5, 0, 0.05),  // Willow Island
  reach(26, 14, -0.5, 0.1),
  reach(31, 12.5, 0.6, 0.2),  // Shingle Reach
  reach(36, 12, 0.9, 0.1),
  reach(28, 12.5, -0.1, 0.05),  // Crooked Mile
  reach(22, 14, -0.8, 0.03),
  reach(28, 17.5, 0.3, 0.01),  // Long Sands
  reach(28, 18, 0.1, 0.01),
  reach(28, 18, 0, 0.01),
]

// Blends the reaches along a Catmull-Rom curve, which passes smoothly through each.
fn reach_at(x: F32) -> Reach {
  along = x / reach_length + 0.5
  (k, t) = (along.floor().to_int_clamped(0, reaches.size - 3), along - along.floor())
  (a, b, c, d) = (reaches[max(k - 1, 0)], reaches[k], reaches[k + 1], reaches[k + 2])
  b + ((c - a) + (a * 2 - b * 5 + c * 4 - d + ((b - c) * 3 + d - a) * t) * t) * (t / 2)
}

pub fn middle_of(cell: Cell) -> Vec2 {
  vec2(F32(grid.column_of(cell)) + 0.5, F32(grid.row_of(cell)) + 0.5)
}

pub fn stoniness(x: F32) -> F32 { reach_at(x).stoniness }

// How many cells this place is from the channel's ragged edge. It's negative in the channel.
fn inland(at: Vec2) -> F32 {
  here = reach_at(at.x)
  (at.y - here.middle).abs() - here.half_width + (noise(at * 0.13) - 0.5) * 2
}

// This is 1 on Willow Island, and falls to 0 in the channels on each side.
pub fn island(at: Vec2) -> F32 {
  offset = at - vec2(F32(Crossing.island.column) + 2, 28.5)
  smoothstep(1.3, 0.4, (offset / vec2(22, 5)).length() + (noise(at * 0.3) - 0.5) * 0.25)
}

// This is 1 on the bank of earth that carries a road up to its bridge.
fn embankment(at: Vec2) -> F32 {
  site = crossing.nearest(at.x)
  beyond_the_ends = max(F32(site.north) - at.y, at.y - F32(site.south))
  smoothstep(4.5, 1.5, (at.x - F32(site.column)).abs()) * smoothstep(-0.5, 0.5, beyond_the_ends)
}

// The sand is deepest on the outside of a bend, and heaps into a bar on the inside.
fn channel_height(at: Vec2) -> F32 {
  here = reach_at(at.x)
  across = ((at.y - here.middle) / here.half_width).clamp(-1, 1)
  bars = (noise(at * vec2(0.05, 0.14)) - 0.5) * 0.7
  across * across * 0.7 - across * here.lean * 1.25 + bars + island(at) * 2.4 - 0.2
}

// Beside the channel is a bench of meadow that floods, and beyond that is higher ground.
pub fn height(at: Vec2) -> F32 {
  from_the_side = min(at.y, F32(grid.rows) - at.y)
  terrace = max(smoothstep(3, 13, inland(at)), smoothstep(6, 0.5, from_the_side))
  land = bench_height + noise(at * 0.09) * 0.7 + terrace * 4.3
  ground = mix(channel_height(at), land, smoothstep(-1.5, 2, inland(at)))
  mix(ground, road_height, embankment(at))
}

// How deep the loose grains lie. The banks are clay, and have none.
fn loose_depth(at: Vec2) -> F32 {
  deepest_sand * smoothstep(0.8, -2.5, inland(at)) * (1 - embankment(at))
    * smoothstep(0.95, 0.6, island(at))
}

fn grain_count(grain: Grain, meters: F32) -> Count {
  (meters * 1000 / F32(grain.millimeters)).to_int_clamped(0, layer.most_in_a_cell)
}

pub fn first_bed() -> Bed {
  var floor = List<Floor>(), sand = List<Count>(), gravel = List<Count>()
  for cell in 0..grid.cell_count {
    at = middle_of(cell)
    (loose, stony) = (loose_depth(at), stoniness(at.x))
    floor.push(((height(at) - loose) * 1000).to_int_clamped(-100_000, 100_000))
    sand.push(grain_count(:sand, loose * (1 - stony)))
    gravel.push(grain_count(:gravel, loose * stony))
  }

  Bed(floor, sand, gravel)
}
