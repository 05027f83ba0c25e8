// The panel along the bottom, which describes the chosen crossing.
import widgets/tabs
import ./cut { Cut }
import ./game
import ./lookout
import ../model/bridge { Bridge }
import ../model/grid

pub view Dock() {
  live site = lookout.chosen
  live standing = game.latest.bridges[Int(@site)]

  <tabs.Panel id="crossings" class="dock">
    <div class="about">
      <h2>{@site.title}</h2>
      <p class="state" class.open={@standing.is_open()}>{state_of(@standing)}</p>
      <p class="advice">{@site.advice()}</p>
      <p class="advice">
        "{@site.deck.label} · {@site.deck.longest_span * grid.cell_meters} m spans · "
        "{(F32(@site.footing) / 1000).to_fixed(1)} m footings"
      </p>
      <Building/>
    </div>
    <Cut/>
  </tabs.Panel>
}

view Building() {
  <div class="building">
    <button
      class="small"
      disabled={game.latest.weather.is_flooding()}
      on.click={game.give(:space_piers(lookout.chosen))}
    >
      "Space piers evenly"
    </button>
    <label data-tip="The county's masons set even piers at every crossing, until you set one yourself.">
      <input
        type="checkbox"
        role="switch"
        checked={game.latest.has_masons}
        on.change={game.give(:hire_masons(checked))}
      />
      "Masons build for you"
    </label>
  </div>
}

fn state_of(standing: Bridge) -> Text {
  if standing.is_open() {
    return "Open, on {standing.piers.size.with_noun("pier", "piers")}"
  }

  if standing.piers.is_empty() { "Waiting for piers" } else { "Closed: a gap is too long to span" }
}
