// The main picture, which looks straight down on the valley.
import browser
import graphics as g
import shading { Camera2d, black, transparent }
import ./fields { Fields }
import ./land
import ./paint { Shot }
import ./stream

pub fn draw(canvas: HTMLCanvasElement, fields: Fields, shot: Shot) {
  var frame = g.Frame.new(canvas)

  // This has all that the water can cover. Its alpha is how much sun reaches each place.
  dry = frame.render_to_texture(frame.width, frame.height, transparent, (edit pass) => {
    pass.camera = shot.view
    pass.fill(pixel => land.color_at(pixel.position_2d(), fields, shot))
  })

  frame.render_to_screen(black, (edit pass) => {
    pass.camera = shot.view
    pass.fill(pixel => stream.color_at(pixel, dry, fields, shot))
  })
}
