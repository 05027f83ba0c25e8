// The player's rock. Every boulder that's counted is drawn, over the water, so that it can
// be found even in a flood.
import gpu
import graphics as g
import math { tau }
import shading { Quad, Rgba, Vec2, black, direction, floor, mix, random, smoothstep, srgb, vec2 }
import ./paint { Shot }
import ../survey { Boulder }

pub fn draw(edit pass: g.RenderPass, boulders: [Boulder], shot: Shot) {
  pass.draw_quads(
    gpu.Buffer.of(boulders),
    :alpha,
    boulder => Quad.square(boulder.at, 0.9),
    (pixel, boulder) => color_at(pixel.position_2d() - boulder.at, boulder, shot),
  )
}

// A boulder has six flat sides around a flat top, and less of it shows as the sand covers it.
fn color_at(offset: Vec2, boulder: Boulder, shot: Shot) -> Rgba {
  turn = boulder.variety * tau
  side = floor((offset.y.atan2(offset.x + 0.0001) + turn) / tau * 6 + 0.5)
  outward = direction(side * tau / 6 - turn)
  radius = mix(0.38, 0.52, boulder.variety) * mix(0.55, 1, boulder.bareness)
  outline = offset.dot(outward) - radius

  slope = if outline < radius * -0.5 { Vec2.zero() } else { outward * -0.8 }
  stone =
    srgb(0x6d6672).mix(srgb(0xa79c9c), shading.fract(boulder.variety * 17)) * paint.sunlight(slope)
  shadow = smoothstep(radius + 0.22, radius - 0.1, (offset - vec2(0.14, 0.09)).length()) * 0.6
  black.mix(stone, shot.cover(outline)).with_alpha(
    max(shot.cover(outline), shadow) * mix(0.55, 0.95, boulder.bareness)
      * (1 - shot.mud(boulder.at.x) * 0.4)
  )
}
