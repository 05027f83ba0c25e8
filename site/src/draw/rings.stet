// A ring where each load of rock is going to land, whose bright part runs out with its time.
import gpu
import graphics as g
import math { tau }
import shading { Quad, Rgba, Vec2, fract, srgb }
import ./paint { Shot }
import ../haulage { Load }
import ../model/riprap

const to_run = srgb(0xffc94d)
const spent = srgb(0x13222b)

data Ring { at: Vec2, share_left: F32 }

// The next load to land is drawn last, so that a later one in the same place doesn't hide it.
pub fn draw(edit pass: g.RenderPass, loads: [Load], shot: Shot) {
  if loads.is_empty() { return }
  rings = loads.reversed().map(load => Ring { at: load.at, share_left: load.share_left() })
  pass.draw_quads(
    gpu.Buffer.of(rings),
    :alpha,
    ring => Quad.square(ring.at, riprap.reach + 1.5),
    (pixel, ring) => color_at(pixel.position_2d() - ring.at, ring.share_left, shot),
  )
}

// The time runs out clockwise from the top, inside a dark rim that shows against foam and mud.
fn color_at(offset: Vec2, share_left: F32, shot: Shot) -> Rgba {
  outside = (offset.length() - riprap.reach).abs() - max(0.25, shot.pixel * 1.5)
  is_to_run = fract(offset.x.atan2(offset.y) / tau + 0.5) < share_left
  color = if is_to_run { spent.mix(to_run, shot.cover(outside)) } else { spent }
  color.with_alpha(shot.cover(outside - shot.pixel * 1.2))
}
