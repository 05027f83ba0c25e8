// The small map of the whole river.
import browser
import graphics as g
import shading { Camera2d, Rgb, Vec2, black, exp, mix, smoothstep, srgb, white }
import ./fields { Fields, valley_size }
import ./paint { Shot }
import ./scour

// `plan` is the main picture's shot, whose view is outlined here.
pub fn draw(canvas: HTMLCanvasElement, fields: Fields, plan: Shot) {
  frame = g.Frame.new(canvas)
  view = Camera2d { top_left: Vec2.zero(), size: valley_size }
  shot = Shot { ..plan, view, pixel: valley_size.x / F32(frame.width) }
  frame.render_to_screen(black, (edit pass) => {
    pass.camera = view
    pass.fill(pixel => {
      at = pixel.position_2d()
      outside = ((at.x - plan.view.top_left.x) - plan.view.size.x / 2).abs() - plan.view.size.x / 2
      (color_at(at, fields, shot) * mix(0.45, 1, shot.cover(outside))).mix(
        white,
        shot.cover(outside.abs() - shot.pixel * 0.6),
      )
    })
  })
}

fn color_at(at: Vec2, fields: Fields, shot: Shot) -> Rgb {
  ground = fields.ground_at(at)
  depth = fields.flow_at(at).surface - ground.height
  land = srgb(0xe2c994)
    .mix(srgb(0x6f9c4a), smoothstep(1.6, 2.2, ground.height))
    .mix(srgb(0x4c7a3e), smoothstep(3, 7, ground.height))
  water = srgb(0x2b8ca0).mix(srgb(0x86cdc4), exp(-depth.abs())).mix(srgb(0xb98a55), shot.mud(at.x))
  (layer, strength) = if shot.shows_change {
    (scour.change_color(ground.scour), smoothstep(0, 0.1, scour.beyond_least_change(ground.scour)))
  } else {
    (scour.band_color(ground.scour), smoothstep(0.4, 0.7, ground.scour))
  }

  land.mix(water, smoothstep(-0.05, 0.15, depth)).mix(layer, strength * scour.showing(at.x, shot))
}
