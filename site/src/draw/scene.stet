// All that's kept on the GPU. It can be made again from the world at any time.
import browser
import graphics as g
import shading { Camera2d }
import ./cut/cut
import ./fields { Fields }
import ./overview
import ./paint { Shot }
import ./plan { Plan }
import ../inspection { LayerView }
import ../model/crossing { Crossing }
import ../orders { Order }
import ../survey { Survey }
import ../world { World }

pub data Canvases { plan: HTMLCanvasElement, overview: HTMLCanvasElement, cut: HTMLCanvasElement }

pub type Scene { fields: Fields, plan: Plan }

pub fn Scene.new() -> Scene {
  Scene { fields: Fields(), plan: Plan(world.plant_scenery()) }
}

// `elapsed` is the world's time since the last frame, and `aim` is what a click would ask for.
pub data Viewpoint {
  view: Camera2d,
  site: Crossing,
  time: F32,
  elapsed: F32,
  aim: Order?,
  shows_scour: Bool,
  layer: LayerView,
}

pub fn Scene.draw(edit self, canvases: Canvases, valley: World, survey: Survey, eye: Viewpoint) {
  for canvas in [canvases.plan, canvases.overview, canvases.cut] {
    g.resize_to_display(canvas, 2_500_000)
  }

  @fields.update(world.ground_texels(valley, eye.layer), world.flow_texels(valley))

  pixel = eye.view.size.y / F32(max(canvases.plan.height, 1))
  shot = Shot {
    view: eye.view,
    pixel,
    time: eye.time,
    weather: survey.weather,
    shows_scour: eye.shows_scour,
    shows_change: eye.layer == :change,
  }

  if eye.elapsed > 0 { @plan.step(eye.elapsed, @fields, survey, shot) }
  @plan.draw(canvases.plan, @fields, survey, eye.aim, shot)
  overview.draw(canvases.overview, @fields, shot)

  cut.draw(canvases.cut, eye.site, survey, world.soundings_of(valley, eye.site), shot)
}
