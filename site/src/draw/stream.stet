// The water, which is clear and green when it's low, and thick with mud in a flood.
import graphics as g
import shading { Rgb, Vec2, exp, fract, mix, noise, rgb, saturate, smoothstep, srgb, vec2 }
import ./fields { Fields }
import ./paint { Shot }
import ../model/grid
import ../model/river
import ../model/water

// How many cells the water covers in one of the player's seconds, at a meter a second.
pub const cells_a_second = water.step_seconds / river.step_seconds / F32(grid.cell_meters)

// `dry` is a picture of the same view with no water in it.
pub fn color_at(pixel: g.Fragment, dry: g.Texture, fields: Fields, shot: Shot) -> Rgb {
  at = pixel.position_2d()
  (flow, (ground, _)) = (fields.flow_at(at), fields.relief_at(at))
  depth = flow.surface - ground.height + (noise(at * 1.3) - 0.5) * 0.07
  bank = dry.sample(pixel.uv).rgb() * mix(1, 0.72, smoothstep(-0.3, -0.02, depth))
  if depth <= 0 { return bank }

  (speed, mud) = (flow.velocity.length(), shot.mud(at.x))
  waves = waves_at(at, flow.velocity, shot.time)
  bent = waves.tilt * (min(depth, 1.5) * 0.12) / shot.view.size
  bed = dry.sample(pixel.uv + bent)
  caustics = (1 - (waves.fine - 0.5).abs() * 2).powi(6) * exp(-depth * 0.5) * (1 - mud)
  body = through_water(bed.rgb() * (0.85 + caustics * 0.5), depth, mud, waves.broad)

  // The whirl at a pier shows as white water, and so does a race through a gap.
  churn = saturate((flow.strength - speed) * 0.2) + smoothstep(2.2, 5, speed) * 0.5
  lapping = smoothstep(0.14, 0.02, depth) * (0.25 + mud * 0.3)
  foam = smoothstep(0.82, 1.05, waves.fine * 0.55 + waves.broad * 0.35 + churn * 0.55 + lapping)
  sheen = waves.tilt.dot(vec2(0.8, 0.6)) * (0.05 + speed * 0.05)
  lit = (body * (1 + sheen) + srgb(0xcfe8ff) * smoothstep(0.12, 0.5, sheen) * 0.12).mix(
    srgb(0xfff8ea),
    foam * 0.8,
  )
  bank.mix(lit, smoothstep(0, 0.05, depth))
}

// Water takes the red out of light first, and mud adds a color of its own.
fn through_water(bed: Rgb, depth: F32, mud: F32, billow: F32) -> Rgb {
  clear = bed * (rgb(-1.25, -0.42, -0.3) * depth).map(exp)
    + srgb(0x0f6a86) * (1 - exp(-depth * 0.6))
  silt = srgb(0xbb9160).mix(srgb(0x7d5a3c), saturate(depth * 0.17 + (billow - 0.5) * 0.7 - 0.15))
  clear.mix(silt, mud * (1 - exp(-depth * 1.3)) * 0.9)
}

// `broad` and `fine` are heights from 0 to 1, and `tilt` is the slope of the fine ones.
data Waves { broad: F32, fine: F32, tilt: Vec2 }
Waves is vector

// A pattern that drifted forever would be stretched to threads. So there are two, and each starts
// again while the other is showing.
fn waves_at(at: Vec2, velocity: Vec2, time: F32) -> Waves {
  phase = time * 1.3 + noise(at * 0.15) * 1.5
  drift = velocity * (cells_a_second * 0.6 / 1.3)
  first = pattern(at - drift * (fract(phase) - 0.5))
  second = pattern(at - drift * (fract(phase + 0.5) - 0.5) + vec2(37, 11))
  first + (second - first) * (fract(phase) * 2 - 1).abs()
}

fn pattern(at: Vec2) -> Waves {
  spot = at * vec2(0.9, 1.5)
  fine = ripples(spot)
  tilt = vec2(ripples(spot + vec2(0.15, 0)) - fine, ripples(spot + vec2(0, 0.15)) - fine) / 0.15
  Waves { broad: noise(at * vec2(0.16, 0.45)), fine, tilt }
}

fn ripples(at: Vec2) -> F32 { noise(at) * 0.65 + noise(at.rotate(vec2(1.9, 1.1))) * 0.35 }
