// The lasting layer, which shows the deepest that each place has been dug, like a contour map.
import shading { Rgb, Rgba, Vec2, floor, fract, smoothstep, srgb, vec2 }
import ./fields { Fields }
import ./paint { Shot }

// The layer has a band for each half meter, and leaves out digging that's shallower than that.
const band_meters: F32 = 0.5

// The legend in style.css has the same colors.
const bands = [
  srgb(0xffe27a), srgb(0xffab45), srgb(0xf2663f), srgb(0xcf2f62), srgb(0x8a1f7d), srgb(0x42156b),
]

pub fn band_color(meters: F32) -> Rgb {
  bands[(floor(meters / band_meters) - 1).to_int_clamped(0, 5)]
}

// It's hidden while the water is muddy, and so is revealed as each flood clears.
pub fn showing(x: F32, shot: Shot) -> F32 {
  if shot.shows_scour { smoothstep(0.7, 0.1, shot.mud(x)) } else { 0 }
}

pub fn color_at(at: Vec2, fields: Fields, shot: Shot) -> Rgba {
  (meters, slope) = fields.scour_at(at)
  meters_a_cell = slope.length() + 0.001
  from_contour = (0.5 - (fract(meters / band_meters) - 0.5).abs()) * band_meters / meters_a_cell
  line = shot.cover(from_contour - shot.pixel * 0.4)
  inside = shot.cover((band_meters - meters) / meters_a_cell - shot.pixel)
  opacity = 0.55 + smoothstep(0.7, 1.3, meters) * 0.37
  band_color(meters)
    .mix(srgb(0xfffbe8), line * 0.6)
    .with_alpha(inside * max(opacity, line * 0.9) * showing(at.x, shot))
}
