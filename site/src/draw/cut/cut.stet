// The cut across the river, which shows what the mud hides: the bed, and the footings in it.
import browser
import gpu
import graphics as g
import shading { Camera2d, Quad, Vec2, black, fract, vec2 }
import ./elevation
import ./ground
import ./measures { Cut, place_of }
import ../bridges
import ../paint { Shot }
import ../../model/bridge { Bridge }
import ../../model/crossing { Crossing }
import ../../model/grid
import ../../soundings { Sounding }
import ../../survey { Survey }

// These are the picture's edges, as heights before the upper ones are squeezed.
const top: F32 = 7
const bottom: F32 = -5.5

pub fn draw(
  canvas: HTMLCanvasElement,
  site: Crossing,
  survey: Survey,
  rows: [Sounding],
  shot: Shot,
) {
  frame = g.Frame.new(canvas)
  (first_row, row_count) = soundings.extent(site)
  size = vec2(row_count, top - bottom)
  scale = Cut {
    pixel: size / vec2(F32(frame.width), F32(frame.height)),
    time: shot.time,
    mud: shot.mud(F32(site.column)),
    rain: shot.weather.rain(),
    shows_scour: shot.shows_scour,
  }

  sounded = gpu.Buffer.of(rows)
  frame.render_to_screen(black, (edit pass) => {
    pass.camera = Camera2d { top_left: vec2(first_row, -top), size }
    pass.fill(pixel => ground.color_at(place_of(pixel), sounding_at(sounded.items(), pixel), scale))
    draw_deck(edit pass, survey.bridges[Int(site)], scale)
    pass.draw_quads(
      gpu.Buffer.of(survey.commotion.wrecks.filter(wreck => wreck.site == site)),
      :alpha,
      wreck => strip(wreck.at.y - 2, 9),
      (pixel, wreck) => elevation.fallen_pier(place_of(pixel) - vec2(wreck.at.y, 0), wreck, scale),
    )
    pass.draw_quads(
      gpu.Buffer.of(survey.gauges_at(site)),
      :alpha,
      gauge => strip(F32(gauge.row) - 1.5, 3),
      (pixel, gauge) => {
        at = place_of(pixel) - vec2(F32(gauge.row), 0)
        elevation.pier(at, gauge, sounding_at(sounded.items(), pixel), scale)
      },
    )
    pass.fill_with_alpha(
      :alpha,
      pixel => elevation.buried_rock(place_of(pixel), sounding_at(sounded.items(), pixel), scale),
    )
    pass.fill_with_alpha(
      :alpha,
      pixel => elevation.rock(place_of(pixel), sounding_at(sounded.items(), pixel), scale),
    )
  })
}

fn draw_deck(edit pass: g.RenderPass, standing: Bridge, scale: Cut) {
  pass.draw_quads(
    gpu.Buffer.of(bridges.bays_of(standing)),
    :alpha,
    bay => strip(bay.north.y, bay.length),
    (pixel, bay) => elevation.deck(place_of(pixel) - vec2(bay.north.y, 0), bay, scale),
  )
  pass.draw_quads(
    gpu.Buffer.of([F32(standing.site.north) - 1, F32(standing.site.south) - 0.6]),
    :alpha,
    left => strip(left, 1.6),
    (pixel, _) => elevation.abutment(place_of(pixel), scale),
  )
}

// A quad as tall as the picture.
fn strip(left: F32, width: F32) -> Quad {
  Quad.rectangle(vec2(left + width / 2, 0), vec2(width, top * 2), 0)
}

fn sounding_at(rows: [Sounding], pixel: g.Fragment) -> Sounding {
  x = place_of(pixel).x - 0.5
  row = x.to_int_clamped(0, grid.rows - 2)
  rows[row].toward(rows[row + 1], fract(x))
}
