// The water, which is clear and green when it's low, and thick with mud in a flood.
import graphics as g
import shading { Rgb, Vec2, exp, fract, mix, noise, rgb, saturate, smoothstep, srgb, vec2 }
import ./drift { Stains, cells_a_second }
import ./fields { Fields }
import ./paint { Shot }

// `dry` is a picture of the same view with no water in it.
pub fn color_at(
  pixel: g.Fragment,
  dry: g.Texture,
  fields: Fields,
  stains: Stains,
  shot: Shot,
) -> Rgb {
  at = pixel.position_2d()
  (flow, (ground, _)) = (fields.flow_at(at), fields.relief_at(at))
  depth = flow.surface - ground.height + (noise(at * 1.3) - 0.5) * 0.07
  bank = dry.sample(pixel.uv).rgb() * mix(1, 0.72, smoothstep(-0.3, -0.02, depth))
  if depth <= 0 { return bank }

  (speed, mud) = (flow.velocity.length(), shot.mud(at.x))
  waves = waves_at(at, flow.velocity, shot.time)
  bent = waves.tilt * (min(depth, 1.5) * 0.12) / shot.view.size
  lace = 1 - (waves.height - 0.5).abs() * 2
  caustics = lace.powi(6) * exp(-depth * 0.5)
  clear = through_water(dry.sample(pixel.uv + bent).rgb() * (0.85 + caustics * 0.5), depth)
  body = clear.mix(silt(speed, stains), mud * (1 - exp(-depth * 2.6)) * 0.96)

  lapping = smoothstep(0.16, 0.04, depth) * (0.2 + mud * 0.25)
  froth = max(stains.foam, 0).sqrt() * 0.62 + smoothstep(1.8, 4.5, speed) * 0.3 + lapping
  foam = smoothstep(0.95, 1.4, lace.powi(3) * 0.95 + froth) * 0.85 + stains.foam * 0.12
  sheen = waves.tilt.dot(vec2(0.8, 0.6)) * (0.04 + speed * 0.07)
  lit = body * (1 + sheen + stains.marbling * 0.16)
    + srgb(0xcfe8ff) * (smoothstep(0.06, 0.3, sheen) * 0.22)
  bank.mix(lit.mix(srgb(0xfffaf0) * 1.1, foam), smoothstep(0, 0.05, depth))
}

// Water takes the red out of light first.
fn through_water(bed: Rgb, depth: F32) -> Rgb {
  bed * (rgb(-1.75, -0.52, -0.28) * depth).map(exp) + srgb(0x0c6488) * (1 - exp(-depth * 0.6))
}

// Fast water holds more sand and is paler, so the races through the gaps stand out from the wakes.
fn silt(speed: F32, stains: Stains) -> Rgb {
  srgb(0x76868a)
    .mix(srgb(0xa37c4c), smoothstep(0.3, 1.6, speed + stains.marbling * 0.6))
    .mix(srgb(0xe3b264), smoothstep(1.4, 3.1, speed + stains.marbling))
    .mix(srgb(0xf7d98f), stains.plume * 0.6)
}

// `height` is from 0 to 1, and `tilt` is its slope.
data Waves { height: F32, tilt: Vec2 }
Waves is vector

// A pattern that drifted forever would be stretched to threads. So there are two, and each starts
// again while the other is showing.
fn waves_at(at: Vec2, velocity: Vec2, time: F32) -> Waves {
  phase = time * 1.3 + noise(at * 0.15) * 1.5
  drift = velocity * (cells_a_second * 0.6 / 1.3)
  first = pattern(at - drift * (fract(phase) - 0.5))
  second = pattern(at - drift * (fract(phase + 0.5) - 0.5) + vec2(37, 11))
  first + (second - first) * (fract(phase) * 2 - 1).abs()
}

fn pattern(at: Vec2) -> Waves {
  spot = at * vec2(0.9, 1.5)
  height = ripples(spot)
  tilt = vec2(ripples(spot + vec2(0.15, 0)) - height, ripples(spot + vec2(0, 0.15)) - height) / 0.15
  Waves { height, tilt }
}

fn ripples(at: Vec2) -> F32 { noise(at) * 0.65 + noise(at.rotate(vec2(1.9, 1.1))) * 0.35 }
