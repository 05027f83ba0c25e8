// The main picture, and the controls that float over it.
import browser
import icons { Icon }
import extra/gestures
import ./easel
import ./findings { Aftermath }
import ./game
import ./lookout
import ./toolbar { Toolbar }
import ./tools
import ../camera
import ../inspection { LayerView }

pub view Stage() {
  var pointers = gestures.Pointers.new()
  var is_unfolded = false

  <section class="stage" class.unfolded={@is_unfolded}>
    <canvas
      class="plan"
      role="application"
      tabindex="0"
      aria-label="The river from above. Click to use a tool, drag to move along it, and scroll or pinch to zoom. The arrow keys aim the tool, and Enter uses it."
      on.mount={easel.mount(:plan, element)}
      on.pointerdown={if event.button == 0 { @pointers.press(event) }}
      on.pointermove={
        tools.hover(if event.touch { none } else { lookout.place_of(event) })
        if @pointers.move(event) is some(motion) {
          lookout.follow(motion, event.width, event.height)
        }
      }
      on.pointerup={if @pointers.lift(event) { tools.use_at(lookout.place_of(event)) }}
      on.pointerleave={tools.hover(none)}
      on.pointercancel={@pointers.cancel(event)}
      on.keydown={tools.press(event)}
      on.blur={lookout.clear_mark()}
      on.wheel.prevent={lookout.follow(
        gestures.wheel(event, always_zooms: true),
        event.width,
        event.height,
      )}
    ></canvas>
    <p class="keys">"The arrows aim, faster with Shift. Enter uses the tool."</p>
    if easel.has_gpu == false { <p class="no-gpu">"This page needs WebGPU."</p> }
    <Aftermath/>
    <Toolbar/>

    // The style sheet shows this only on a small screen, and says what it folds away.
    <button
      class="icon fold"
      aria-label="More controls"
      aria-expanded={@is_unfolded}
      on.click={@is_unfolded = not @is_unfolded}
    >
      <Icon name={icons.sliders_horizontal}/>
    </button>
    <ScourLegend/>
    if game.latest.weather.floods_past == 0
        and not game.latest.weather.is_flooding()
        and not game.latest.is_waiting {
      <p class="goal">"Keep seven bridges up through seven floods."</p>
    }
    <div class="zoom">
      <Zoom by={2} label="Zoom in" icon={icons.plus}/>
      <Zoom by={0.5} label="Zoom out" icon={icons.minus}/>
      <Zoom by={0} label="Widest view" icon={icons.maximize}/>
    </div>
  </section>
}

// `by` multiplies the scale, and 0 goes as far out as the camera can.
view Zoom(by: F64, label: Str, icon: icons.Drawing) {
  height = lookout.lens.height

  <button
    class="icon"
    aria-label={label}
    data-tip={label}
    disabled={if by > 1 { height <= camera.closest } else { height >= camera.farthest }}
    on.click={lookout.zoom(by)}
  >
    <Icon name={icon}/>
  </button>
}

view ScourLegend() {
  <div class="legend">
    <label>
      <input
        type="checkbox"
        role="switch"
        checked={lookout.shows_scour}
        on.change={lookout.show_scour(checked)}
      />
      "Deepest digging"
    </label>
    if lookout.shows_scour {
      <div class="scale">
        if lookout.layer == :change {
          <p>"0.2" <span class="bands deeper"></span> "2 m deeper"</p>
          <p>"0.2" <span class="bands less"></span> "2 m less"</p>
        } else {
          <p>"0.5" <span class="bands"></span> "3 m"</p>
        }
      </div>
      if game.latest.inspection is not none { <LayerViews/> }
    }
  </div>
}

view LayerViews() {
  <div class="segmented" role="group" aria-label="View of the digging">
    for layer in LayerView.all.filter(layer => layer.is_offered(game.latest.inspection)) {
      <button
        class="small"
        aria-pressed={lookout.layer == layer}
        on.click={lookout.show_layer(layer)}
      >
        {layer.label}
      </button>
    }
  </div>
}
