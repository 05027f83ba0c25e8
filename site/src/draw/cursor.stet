// A preview of what a click would do.
import gpu
import graphics as g
import shading { Quad, Rgb, Vec2, srgb, vec2 }
import ./bridges
import ./paint { Shot }
import ../orders { Order }
import ../world { Survey }

const allowed = srgb(0xffffff)
const removing = srgb(0xffc94d)
const refused = srgb(0xff4a36)

data Outline { at: Vec2, color: Rgb }

pub fn draw(edit pass: g.RenderPass, order: Order, survey: Survey, shot: Shot) {
  outline = outline_of(order, survey) else return
  pass.draw_quads(
    gpu.Buffer.of([outline]),
    :alpha,
    shape => Quad.square(shape.at, 4),
    (pixel, shape) => {
      distance = bridges.pier_outline(pixel.position_2d() - shape.at) - 0.1
      shape.color.with_alpha(max(shot.cover(distance) * 0.3, shot.cover(distance.abs() - shot.pixel)))
    },
  )
}

fn outline_of(order: Order, survey: Survey) -> Outline? {
  is_calm = not survey.weather.is_flooding()
  match order {
    :set_pier(site, row) => {
      fits = is_calm and survey.bridges[Int(site)].has_room_at(row)
      Outline { at: vec2(F32(site.column), F32(row)), color: if fits { allowed } else { refused } }
    }
    :remove_pier(site, row) => {
      Outline { at: vec2(F32(site.column), F32(row)), color: if is_calm { removing } else { refused } }
    }
    else => none
  }
}
