// The main picture, which looks straight down on the valley.
import browser
import graphics as g
import shading { Camera2d, black, transparent }
import ./fields { Fields }
import ./land
import ./paint { Shot }
import ./stream
import ../model/weather { Weather }

pub fn draw(
  canvas: HTMLCanvasElement,
  view: Camera2d,
  weather: Weather,
  fields: Fields,
  time: F32,
) {
  var frame = g.Frame.new(canvas)
  shot = Shot { view, pixel: view.size.y / F32(frame.height), time, weather }

  // This has all that the water can cover. Its alpha is how much sun reaches each place.
  dry = frame.render_to_texture(frame.width, frame.height, transparent, (edit pass) => {
    pass.camera = view
    pass.fill(pixel => land.color_at(pixel.position_2d(), fields, shot))
  })

  frame.render_to_screen(black, (edit pass) => {
    pass.camera = view
    pass.fill(pixel => stream.color_at(pixel, dry, fields, shot))
  })
}
