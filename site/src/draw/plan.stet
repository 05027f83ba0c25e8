// The main picture, which looks straight down on the valley.
import browser
import graphics as g
import shading { black, rgb, transparent, white }
import ./boulders
import ./bridges
import ./cursor
import ./drift { Drift }
import ./fields { Fields }
import ./flecks { Flecks }
import ./land
import ./paint { Shot }
import ./rings
import ./scour
import ./sky
import ./stream
import ./village { Village }
import ./wreckage { Wreckage }
import ../orders { Order }
import ../scenery { Scenery }
import ../survey { Survey }

// Only the blue sky lights a shadow.
const skylight = rgb(0.36, 0.44, 0.58)

// The parts of the picture that last from frame to frame.
pub type Plan { drift: Drift, flecks: Flecks, wreckage: Wreckage, village: Village }

pub fn Plan.new(plots: Scenery) -> Plan {
  Plan { drift: Drift(), flecks: Flecks(), wreckage: Wreckage(), village: Village(plots) }
}

pub fn Plan.step(edit self, seconds: F32, fields: Fields, survey: Survey, shot: Shot) {
  @wreckage.step(seconds, survey.commotion.wrecks, fields)
  @drift.step(seconds, shot.time, fields)
  @flecks.step(seconds, fields, shot)
}

// `aim` is what a click would ask for.
pub fn Plan.draw(
  self,
  canvas: HTMLCanvasElement,
  fields: Fields,
  survey: Survey,
  aim: Order?,
  shot: Shot,
) {
  var frame = g.Frame.new(canvas)
  (width, height) = (frame.width, frame.height)
  dry = frame.render_to_texture(width, height, transparent, (edit pass) => {
    pass.camera = shot.view
    pass.fill(pixel => land.color_at(pixel.position_2d(), fields, shot))
  })

  shadows = frame.render_to_texture(width, height, transparent, format: :r8, (edit pass) => {
    pass.camera = shot.view
    bridges.draw_shadows(edit pass, survey.bridges, shot)
    @village.draw_shadows(edit pass)
  })

  frame.render_to_screen(black, (edit pass) => {
    pass.camera = shot.view
    pass.fill(pixel => {
      shade = shadows.sample(pixel.uv).r * (1 - shot.weather.rain() * 0.5)
      stains = @drift.stains_at(pixel.position_2d())
      stream.color_at(pixel, dry, fields, stains, shot) * white.mix(skylight, shade)
    })

    pass.fill_with_alpha(:alpha, pixel => scour.color_at(pixel.position_2d(), fields, shot))
    boulders.draw(edit pass, survey.boulders, shot)
    @flecks.draw(edit pass, shot)
    @wreckage.draw(edit pass, survey.commotion, shot)
    bridges.draw(edit pass, survey.bridges, shot)
    @village.draw(edit pass, survey.carts, shot)
    sky.draw(edit pass, shot)
    rings.draw(edit pass, survey.loads, shot)
    if aim is some(order) { cursor.draw(edit pass, order, survey, shot) }
  })
}
