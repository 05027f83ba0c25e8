// A preview of what a click would do.
import gpu
import graphics as g
import shading { Quad, Rgb, Vec2, srgb, vec2 }
import ./bridges
import ./paint { Shot }
import ../model/riprap
import ../orders { Order }
import ../survey { Survey }

const adding = srgb(0xffffff)
const removing = srgb(0xffc94d)
const refused = srgb(0xff4a36)

data Outline { at: Vec2, color: Rgb, is_pier: Bool = false }

// How far a place is from the outline. It's negative inside.
fn Outline.distance_to(self, place: Vec2) -> F32 {
  offset = place - @at
  if @is_pier { bridges.pier_outline(offset) - 0.1 } else { offset.length() - riprap.reach }
}

pub fn draw(edit pass: g.RenderPass, order: Order, survey: Survey, shot: Shot) {
  outline = outline_of(order, survey) else return
  pass.draw_quads(
    gpu.Buffer.of([outline]),
    :alpha,
    shape => Quad.square(shape.at, 4),
    (pixel, shape) => {
      distance = shape.distance_to(pixel.position_2d())
      shape.color.with_alpha(
        max(shot.cover(distance) * 0.2, shot.cover(distance.abs() - shot.pixel))
      )
    },
  )
}

fn outline_of(order: Order, survey: Survey) -> Outline? {
  is_calm = not survey.weather.is_flooding()
  match order {
    :set_pier(site, row) => {
      fits = is_calm and survey.bridges[Int(site)].has_room_at(row)
      Outline { at: bridges.place_of(site, row), color: only_if(fits, adding), is_pier: true }
    }
    :remove_pier(site, row) => {
      Outline { at: bridges.place_of(site, row), color: only_if(is_calm, removing), is_pier: true }
    }
    :drop_rock(at) => Outline { at, color: only_if(survey.yard > 0, adding) }
    :lift_rock(at) => Outline { at, color: only_if(is_calm, removing) }
    else => none
  }
}

fn only_if(is_allowed: Bool, color: Rgb) -> Rgb {
  if is_allowed { color } else { refused }
}
