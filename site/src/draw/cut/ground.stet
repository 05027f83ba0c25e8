// The sky, the water and the earth, as the cut shows them.
import shading { Rgb, Vec2, fract, noise, sin, smoothstep, srgb, vec2 }
import ./measures { Cut }
import ../paint { square_random }
import ../../soundings { Sounding }

pub fn color_at(at: Vec2, here: Sounding, cut: Cut) -> Rgb {
  chop = sin(at.x * 2.3 + cut.time * 4) * sin(at.x * 0.7 - cut.time * 2.3)
  surface = here.surface + chop * (0.04 + cut.mud * 0.14)
  sky(at, cut)
    .mix(water(at, surface, cut), cut.under(at.y, surface))
    .mix(earth(at, here, cut), cut.under(at.y, here.bed))
}

fn sky(at: Vec2, cut: Cut) -> Rgb {
  skyline = 2 + noise(vec2(at.x * 0.2, 3)) * 3.4 + noise(vec2(at.x * 1.7, 9)) * 0.5
  srgb(0xe4f0ea)
    .mix(srgb(0x7fb6d6), smoothstep(2, 11, at.y))
    .mix(srgb(0x6b7a8c), cut.rain * 0.75)
    .mix(srgb(0x5d9060), cut.under(at.y, skyline) * 0.6)
}

fn water(at: Vec2, surface: F32, cut: Cut) -> Rgb {
  depth = smoothstep(0, 6, surface - at.y)
  swirl = noise(cut.square(at) * 0.9 + vec2(sin(cut.time + at.y) * 0.5, -cut.time * 1.2))
  clear = srgb(0x58b7bd).mix(srgb(0x125f80), depth)
  muddy = srgb(0x9c7a4c).mix(srgb(0x3c2c20), depth * 0.7 + swirl * 0.3)
  clear.mix(muddy, cut.mud).mix(srgb(0xf4f8f0), cut.under(surface - at.y, cut.pixel.y * 1.5) * 0.7)
}

// Sand that has come back into a hole is hatched, in the colors of the lasting layer.
fn earth(at: Vec2, here: Sounding, cut: Cut) -> Rgb {
  (grain, below) = (cut.square(at), here.bed - at.y)
  strata = sin(at.y * 4 + noise(grain * 0.3) * 5) * 0.05 + noise(grain * 7) * 0.14
  sand = srgb(0xe6cb93) * (0.9 + strata - smoothstep(0, -9, at.y) * 0.45)
  hatch = srgb(0xe0463a).mix(srgb(0xffab45), smoothstep(-0.3, 0.3, sin((grain.x + grain.y) * 11)))
  refill = cut.under(here.deepest, at.y) * smoothstep(0.1, 0.25, here.bed - here.deepest)
  turf = smoothstep(0.6, 0.4, below) * smoothstep(2, 3, at.y)
  sand
    .mix(hatch, if cut.shows_scour { refill * 0.85 } else { 0 })
    .mix(srgb(0x555962), stones(grain * 4, here.armor * smoothstep(0.7, 0.3, below) * 1.5))
    .mix(
      (srgb(0x74523a) * (0.9 + strata)).mix(srgb(0x5f9443), turf),
      cut.under(at.y, here.clay + 0.1),
    )
}

// This is 1 on round stones, which lie in that share of the unit squares.
pub fn stones(at: Vec2, share: F32) -> F32 {
  from_middle = (at.map(fract) - vec2(0.5, 0.5)).length()
  if square_random(at) < share { smoothstep(0.58, 0.42, from_middle) } else { 0 }
}
