// The cut across the river, with a label on each pier. The tools work here too.
import browser
import shading { Vec2, vec2 }
import extra/gestures
import ./easel
import ./game
import ./lookout
import ./tools
import ../inspection { Place }
import ../model/crossing { Crossing }
import ../soundings
import ../survey { Gauge }

// A click is aimed at the line of the piers' noses, which is where rock does most good.
fn nose_line(site: Crossing) -> F32 { F32(site.column) - 2.5 }

fn place_of(event: PointerEvent) -> Vec2 {
  (first_row, row_count) = soundings.extent(lookout.chosen)
  vec2(nose_line(lookout.chosen), first_row + F32(event.x / max(event.width, 1.0)) * row_count)
}

pub view Cut() {
  var pointers = gestures.Pointers.new()

  <div class="cut">
    <canvas
      role="img"
      aria-label="A cut across the river at this bridge, showing the bed and the piers' footings."
      on.mount={easel.mount(:cut, element)}
      on.pointerdown={if event.button == 0 { @pointers.press(event) }}
      on.pointermove={
        tools.hover(if event.touch { none } else { place_of(event) })
        _ = @pointers.move(event)
      }
      on.pointerup={if @pointers.lift(event) { tools.use_at(place_of(event)) }}
      on.pointerleave={tools.hover(none)}
      on.pointercancel={@pointers.cancel(event)}
    ></canvas>
    <Labels/>
  </div>
}

// The labels' box is as wide as the least gap between two piers, so that the style sheet can fit
// them to that. They're placed in multiples of it.
view Labels() {
  gauges = game.latest.gauges_at(lookout.chosen)
  (first_row, row_count) = soundings.extent(lookout.chosen)
  gap = least_gap(gauges) else row_count

  <div class="labels" style.width="{gap / row_count * 100}%">
    for gauge in gauges key gauge.row {
      <Label gauge={gauge} across={(F32(gauge.row) - first_row) / gap}/>
    }
  </div>
}

fn least_gap(gauges: [Gauge]) -> F32? {
  gaps = List.filled_by(max(gauges.size - 1, 0), k => gauges[k + 1].row - gauges[k].row)
  F32(try gaps.min())
}

// Pressing a label tips a load of rock at its pier's nose, whichever tool is in hand.
view Label(gauge: Gauge, across: F32) {
  <button
    class="plain spare"
    class.close={gauge.is_close()}
    style.left="{across * 100}%"
    data-tip="Tip rock at this pier"
    on.click={game.give(:drop_rock(vec2(nose_line(gauge.site), F32(gauge.row))))}
  >
    <b>"{gauge.spare.to_fixed(1)} m"</b>
    <span>" to spare"</span>
    if game.latest.inspection is some(found)
        and found.label_of(Place { site: gauge.site, row: gauge.row }) is some(outcome) {
      <small class="result" class.fell={outcome == :fell}>
        <b>{outcome.text()}</b>
        <span>" in flood {found.flood}"</span>
      </small>
    }
  </button>
}
