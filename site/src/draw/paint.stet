// What all the shaders share: the moment that's being drawn, the sun, and a few shapes.
import shading { Camera2d, Rgba, Vec2, floor, random, rgba, smoothstep, vec2 }
import ../model/weather { Weather }

// Shadows fall this many cells away for each meter of height.
pub const shadow_per_meter = vec2(0.62, 0.3)

// `view` is the part of the valley that shows, and `pixel` is the size of one pixel. Both are in
// cells. `time` is in seconds.
pub data Shot {
  view: Camera2d,
  pixel: F32,
  time: F32,
  weather: Weather,
  shows_scour: Bool,
  shows_change: Bool = false,
}

// How much of a pixel a shape covers, given the distance to its edge, which is negative inside.
pub fn Shot.cover(self, distance: F32) -> F32 { smoothstep(@pixel * 0.7, @pixel * -0.7, distance) }

// How much mud the water carries, from 0 to 1. It lingers after the crest has gone by.
pub fn Shot.mud(self, x: F32) -> F32 { smoothstep(0, 0.45, @weather.swell(x)) }

// How much brighter or darker than level ground a slope is.
pub fn sunlight(slope: Vec2) -> F32 {
  (1 + slope.dot(shadow_per_meter) * 1.1) / (1 + slope.length_squared() * 0.25).sqrt()
}

// A shadow's color, for a pass that only keeps how dark it is.
pub fn shade(amount: F32) -> Rgba { rgba(amount, 0, 0, 0) }

// The distance to a rectangle that's centered on the origin.
pub fn box(at: Vec2, half_size: Vec2) -> F32 {
  outside = at.abs() - half_size
  outside.max(Vec2.zero()).length() + min(max(outside.x, outside.y), 0)
}

// A random number from 0 to 1 for the unit square that holds this place.
pub fn square_random(at: Vec2, salt: u8 = 0) -> F32 {
  corner = at.map(floor)
  random((corner.x + corner.y * 4099).to_int_clamped(-100_000_000, 100_000_000) * 8 + salt)
}
