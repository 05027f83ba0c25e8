// All that's kept on the GPU. It can be made again from the world at any time.
import browser
import graphics as g
import shading { Camera2d }
import ./fields { Fields }
import ./overview
import ./paint { Shot }
import ./plan
import ../world { World }

pub data Canvases { plan: HTMLCanvasElement, overview: HTMLCanvasElement }

pub type Scene { fields: Fields }

pub fn Scene.new() -> Scene { Scene { fields: Fields() } }

pub fn Scene.draw(edit self, canvases: Canvases, valley: World, view: Camera2d, time: F32) {
  for canvas in [canvases.plan, canvases.overview] { g.resize_to_display(canvas, 2_500_000) }
  @fields.update(world.ground_texels(valley), world.flow_texels(valley))

  pixel = view.size.y / F32(max(canvases.plan.height, 1))
  shot = Shot { view, pixel, time, weather: world.weather_of(valley) }
  plan.draw(canvases.plan, @fields, shot)
  overview.draw(canvases.overview, @fields, shot)
}
