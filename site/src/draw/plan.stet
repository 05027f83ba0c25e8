// The main picture, which looks straight down on the valley.
import browser
import graphics as g
import shading { black, rgb, transparent, white }
import ./boulders
import ./bridges
import ./cursor
import ./fields { Fields }
import ./land
import ./paint { Shot }
import ./stream
import ../orders { Order }
import ../survey { Survey }

// Only the blue sky lights a shadow.
const skylight = rgb(0.36, 0.44, 0.58)

// `aim` is what a click would ask for.
pub fn draw(canvas: HTMLCanvasElement, fields: Fields, survey: Survey, aim: Order?, shot: Shot) {
  var frame = g.Frame.new(canvas)

  // This has all that the water can cover.
  dry = frame.render_to_texture(frame.width, frame.height, transparent, (edit pass) => {
    pass.camera = shot.view
    pass.fill(pixel => land.color_at(pixel.position_2d(), fields, shot))
    boulders.draw(edit pass, survey.boulders, shot)
  })

  shadows = frame.render_to_texture(frame.width, frame.height, transparent, format: :r8, (edit pass) => {
    pass.camera = shot.view
    bridges.draw_shadows(edit pass, survey.bridges, shot)
  })

  frame.render_to_screen(black, (edit pass) => {
    pass.camera = shot.view
    pass.fill(pixel => {
      shade = shadows.sample(pixel.uv).r * (1 - shot.weather.rain() * 0.6)
      stream.color_at(pixel, dry, fields, shot) * white.mix(skylight, shade)
    })
    bridges.draw(edit pass, survey.bridges, shot)
    if aim is some(order) { cursor.draw(edit pass, order, survey, shot) }
  })
}
