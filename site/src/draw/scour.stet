// The lasting layer, which shows the deepest that each place has been dug, like a contour map.
import shading { Rgb, Rgba, Vec2, floor, fract, smoothstep, srgb, vec2 }
import ./fields { Fields }
import ./paint { Shot }

// The layer has a band for each half meter, and leaves out digging that's shallower than that.
const band_meters: F32 = 0.5

// The legend in style.css has the same colors.
const bands = [
  srgb(0xffe27a), srgb(0xffab45), srgb(0xf2663f), srgb(0xcf2f62), srgb(0x8a1f7d), srgb(0x42156b),
]

pub fn band_color(meters: F32) -> Rgb {
  bands[(floor(meters / band_meters) - 1).to_int_clamped(0, 5)]
}

// A change has a band from each of 0.2, 0.5, 1 and 2 meters. The legend has these colors too.
const deeper_bands = [srgb(0xffb89c), srgb(0xff7f5c), srgb(0xe5382a), srgb(0x9c0d14)]
const less_bands = [srgb(0xc3cfff), srgb(0x8497ff), srgb(0x4450e6), srgb(0x1c1a99)]

// A change is in whole millimeters, and a texture rounds it, so each limit is set half of one low.
const slack: F32 = 0.0005

// How many meters a change is beyond the least that's shown, which is 20 cm either way.
pub fn beyond_least_change(meters: F32) -> F32 { meters.abs() + slack - 0.2 }

pub fn change_color(meters: F32) -> Rgb {
  size = meters.abs() + slack
  band = if size < 0.5 { 0 } else if size < 1 { 1 } else if size < 2 { 2 } else { 3 }
  if meters > 0 { deeper_bands[band] } else { less_bands[band] }
}

// It's hidden while the water is muddy, and so is revealed as each flood clears.
pub fn showing(x: F32, shot: Shot) -> F32 {
  if shot.shows_scour { smoothstep(0.7, 0.1, shot.mud(x)) } else { 0 }
}

pub fn color_at(at: Vec2, fields: Fields, shot: Shot) -> Rgba {
  (meters, slope) = fields.scour_at(at)
  if shot.shows_change {
    return change_at(at, fields.ground_at(at).scour, slope, shot)
  }

  meters_a_cell = slope.length() + 0.001
  from_contour = (0.5 - (fract(meters / band_meters) - 0.5).abs()) * band_meters / meters_a_cell
  line = shot.cover(from_contour - shot.pixel * 0.4)
  inside = shot.cover((band_meters - meters) / meters_a_cell - shot.pixel)
  opacity = 0.55 + smoothstep(0.7, 1.3, meters) * 0.37
  band_color(meters)
    .mix(srgb(0xfffbe8), line * 0.6)
    .with_alpha(inside * max(opacity, line * 0.9) * showing(at.x, shot))
}

// `meters` isn't blurred, or a narrow change would be lost beside one that goes the other way.
fn change_at(at: Vec2, meters: F32, slope: Vec2, shot: Shot) -> Rgba {
  from_edge = -beyond_least_change(meters) / (slope.length() + 0.001)
  change_color(meters)
    .mix(srgb(0xfffbe8), shot.cover(-from_edge - shot.pixel * 0.4) * 0.6)
    .with_alpha(shot.cover(from_edge - shot.pixel * 0.7) * 0.92 * showing(at.x, shot))
}
