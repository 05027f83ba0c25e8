// The measures of the cut across the river. Here x is a row of the grid, and y is a height in
// meters, which goes up.
import graphics as g
import shading { Vec2, smoothstep, vec2 }

// Heights above this are drawn at half scale, which leaves more room for the bed.
const knee: F32 = 3.5

// `pixel` is a pixel's size each way, since the picture is stretched to fit. `mud` is from 0 to 1.
pub data Cut { pixel: Vec2, time: F32, mud: F32, rain: F32, shows_scour: Bool }

pub fn place_of(pixel: g.Fragment) -> Vec2 {
  drawn = pixel.position_2d()
  vec2(drawn.x, max(-drawn.y, -drawn.y * 2 - knee))
}

// How much of the pixel at height y is under a level.
pub fn Cut.under(self, y: F32, level: F32) -> F32 { smoothstep(@pixel.y, -@pixel.y, y - level) }

pub fn Cut.between(self, y: F32, low: F32, high: F32) -> F32 { @under(y, high) * @under(low, y) }

// This place in units that are the same size each way, for grain that mustn't look stretched.
pub fn Cut.square(self, at: Vec2) -> Vec2 {
  vec2(at.x * @pixel.y / @pixel.x, min(at.y, (at.y + knee) / 2))
}
