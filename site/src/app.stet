// The page: it steps the river 60 times a second, and draws it on each frame.
import browser
import gpu
import graphics
import shading { Camera2d, vec2 }
import site
import ./draw/fields { Fields }
import ./draw/plan
import ./model/river
import ./world

const config = site.Config { wasm: ["site/src/world"] }

var screen: HTMLCanvasElement? = none
var has_gpu: Bool? = none

task find_gpu { @has_gpu = await gpu.start() }

task play {
  run while @has_gpu == true and @screen is some(canvas)

  var valley = world.new(), time: F32 = 0
  fields = Fields()
  loop {
    _ = await Window.next_frame()
    world.step(edit valley)
    time += river.step_seconds
    graphics.resize_to_display(canvas)
    fields.update(world.ground_texels(valley), world.flow_texels(valley))
    size = vec2(F32(canvas.width) / F32(max(canvas.height, 1)), 1) * 60
    plan.draw(
      canvas,
      Camera2d { top_left: vec2(20, -2), size },
      world.weather_of(valley),
      fields,
      time,
    )
  }
}

view Page() {
  <main>
    <canvas class="plan" role="img" aria-label="The river" on.mount={@screen = element}></canvas>
    if @has_gpu == false { <p>"This page needs WebGPU."</p> }
  </main>
}
