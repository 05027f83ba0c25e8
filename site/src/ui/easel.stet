// The page's three pictures, and the GPU that draws them.
import browser
import gpu
import ./lookout
import ./tools
import ../draw/scene { Canvases, Scene, Viewpoint }
import ../survey { Survey }
import ../world { World }

pub type Picture = plan | overview | cut

pub var has_gpu: Bool? = none

// This counts the GPUs that the page has had, since a scene is no use on the next one.
var gpu_number = 0
var canvases = Map<Picture, HTMLCanvasElement>()

// What's kept from one frame to the next. `made_on` is the number of the scene's GPU.
pub type Easel { scene: Scene? = none, made_on: Int = 0 }

pub fn Easel.new() -> Easel { Easel {} }

// Drops the scene with its foam and wreckage, so that the next frame makes a new one.
pub fn Easel.wipe(edit self) { @scene = none }

// `time` is the shaders' clock, and `elapsed` is the river's time since the last frame.
pub fn draw(edit easel: Easel, valley: World, survey: Survey, time: F32, elapsed: F32) {
  targets = all_canvases() else return
  if @has_gpu != true { return }
  if easel.scene is none or easel.made_on != @gpu_number {
    easel = Easel { scene: Scene(), made_on: @gpu_number }
  }

  eye = Viewpoint {
    view: lookout.lens.view(),
    site: lookout.chosen,
    time,
    elapsed,
    aim: tools.aim,
    shows_scour: lookout.shows_scour,
    layer: lookout.layer,
  }

  if edit easel.scene is some(current) { current.draw(targets, valley, survey, eye) }
}

// The main picture's width over its height, once the pictures are on the page.
pub fn aspect() -> F32? {
  plan = (try all_canvases()).plan
  F32(max(plan.client_width, 1)) / F32(max(plan.client_height, 1))
}

pub fn mount(picture: Picture, canvas: HTMLCanvasElement) { @canvases[picture] = canvas }

fn all_canvases() -> Canvases? {
  Canvases {
    plan: try @canvases.get(:plan),
    overview: try @canvases.get(:overview),
    cut: try @canvases.get(:cut),
  }
}

// A browser may take its GPU away, as after a long sleep, and then have none for a while.
task find_gpu {
  loop {
    @has_gpu = await gpu.start()
    if @has_gpu == true {
      @gpu_number += 1
      await gpu.lost()
      @has_gpu = none
    }

    await sleep(2s)
  }
}
