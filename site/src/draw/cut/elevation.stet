// A bridge from the side, from its railings down to its footings.
import shading { Rgb, Rgba, Vec2, direction, fract, mix, sin, smoothstep, srgb, vec2 }
import ./ground
import ./measures { Cut }
import ../bridges { Bay, deck_top }
import ../paint { square_random }
import ../../commotion { Wreck }
import ../../soundings { Sounding }
import ../../survey { Gauge }

fn masonry(at: Vec2, cut: Cut) -> Rgb { blocks(cut.square(at)) }

fn blocks(at: Vec2) -> Rgb {
  course = at * vec2(0.9, 1.9)
  block = vec2(course.x + course.y.floor() * 0.5, course.y)
  joint = smoothstep(0.38, 0.5, max((fract(block.x) - 0.5).abs(), (fract(block.y) - 0.5).abs()))
  srgb(0xbdb5a6) * ((0.8 + square_random(block) * 0.3) * (1 - joint * 0.35))
}

// In each of these, `at` is measured from the thing's own row.

pub fn abutment(at: Vec2, cut: Cut) -> Rgba {
  (masonry(at, cut) * 0.85).with_alpha(cut.between(at.y, -1, deck_top + 0.3))
}

pub fn deck(at: Vec2, bay: Bay, cut: Cut) -> Rgba {
  if not bay.has_deck {
    dashes = smoothstep(0.2, 0.25, (fract(at.x * 1.2) - 0.5).abs())
    return srgb(0x24343d).with_alpha(cut.between(at.y, deck_top - 0.15, deck_top + 0.15) * dashes)
  }

  if bay.deck == :stone {
    return (masonry(at, cut) * 1.1).with_alpha(
      cut.between(at.y, bay.underside(at.x), deck_top + 0.8)
    )
  }

  (color, height, pitch) = if bay.deck == :timber {
    (srgb(0x7d4f28), F32(1.3), F32(0.7))
  } else {
    (srgb(0xb8402c), F32(2.4), F32(1.4))
  }

  // A zigzag holds up the rail, and fits the bay a whole number of times.
  rise = at.y - deck_top
  zigzag = (fract(at.x / bay.length * (bay.length / pitch).round()) - 0.5).abs() * 2 * height
  lattice = cut.under(min((rise - height).abs(), (rise - zigzag).abs() * 0.6), 0.14)
  color.with_alpha(
    max(lattice * cut.under(rise, height + 0.1), cut.between(at.y, bay.underside(at.x), deck_top))
  )
}

// The buried part shows faintly through the sand, and the base glows as the digging nears it.
pub fn pier(at: Vec2, gauge: Gauge, here: Sounding, cut: Cut) -> Rgba {
  is_base = at.y < gauge.footing + 0.45
  half_width = if is_base { 1 } else { 0.85 - smoothstep(-2, 8, at.y) * 0.2 }
  inside = smoothstep(cut.pixel.x, -cut.pixel.x, at.x.abs() - half_width)
    * cut.between(at.y, gauge.footing, 6.8)
  if is_base {
    alarm = smoothstep(0.9, 0.3, gauge.spare) * (0.75 + sin(cut.time * 9) * 0.25)
    return srgb(0x3d4148).mix(srgb(0xff3b28), alarm).with_alpha(inside)
  }

  lit = masonry(at, cut) * mix(1.1, 0.65, smoothstep(-1, 1, at.x))
  (lit * mix(1, 0.6, cut.under(at.y, here.surface))).with_alpha(
    inside * mix(1, 0.6, cut.under(at.y, here.bed))
  )
}

// A pier leans over about its base, and its top breaks away.
pub fn fallen_pier(at: Vec2, wreck: Wreck, cut: Cut) -> Rgba {
  upright = (cut.square(at) - vec2(0, wreck.footing)).rotate(direction(wreck.fall() * 1.05))
  height = mix(5.1 - wreck.footing, 5.5, wreck.fall()) + square_random(upright * 2) * wreck.fall()
  inside =
    cut.under(upright.x.abs(), 0.8 * cut.pixel.y / cut.pixel.x) * cut.between(upright.y, 0, height)
  (blocks(upright) * mix(1, 0.55, wreck.fall())).with_alpha(inside * wreck.showing())
}

// The player's bare rock lies on the bed, in front of the piers.
pub fn rock(at: Vec2, here: Sounding, cut: Cut) -> Rgba {
  spot = cut.square(at) * 2.2
  heap = cut.between(at.y, here.bed - 0.1, here.bed + here.rock) * smoothstep(0, 0.1, here.rock)
  (srgb(0x8a8090) * (0.25 + ground.stones(spot, 1) * (0.5 + square_random(spot)))).with_alpha(heap)
}

// Buried rock is pale and outlined, so that it shows against plain sand and hatched alike.
pub fn buried_rock(at: Vec2, here: Sounding, cut: Cut) -> Rgba {
  top = here.bed - here.cover
  heap = cut.between(at.y, top - here.buried, top) * smoothstep(0, 0.1, here.buried)
  from_middle = ((cut.square(at) * 2.2).map(fract) - vec2(0.5, 0.5)).length()
  srgb(0x6b4a26).mix(srgb(0xe9e4dc), smoothstep(0.44, 0.3, from_middle)).with_alpha(heap)
}
