// What the river is about to do, and the buttons that hurry it or hold it.
import icons { Icon }
import ./game { Pace }
import ./lookout
import ../model/weather { Weather }

// `x` is the place along the river that the player is watching.
fn bulletin(now: Weather, x: F32) -> Text {
  (flood, height) = ("Flood {now.floods_past + 1}", now.stage(x).to_fixed(1))
  match now.phase(x) {
    :calm => "{flood} in {(-now.clock).ceil().to_int_clamped()} s, to {now.crest().to_fixed(1)} m"
    :rising => "{flood} is rising: {height} m"
    :cresting => "{flood} is at its crest: {height} m"
    :ebbing => "{flood} is falling: {height} m"
  }
}

expect bulletin(Weather { floods_past: 1, clock: -4.2 }, 0) == "Flood 2 in 5 s, to 3.6 m"
expect bulletin(Weather { clock: 4 }, 0) == "Flood 1 is rising: 2.1 m"

pub view Forecast() {
  <p class="forecast" class.flooding={game.latest.weather.is_flooding()}>
    if game.latest.is_waiting {
      "Flood {game.latest.weather.floods_past + 1} waits for you"
    } else {
      {bulletin(game.latest.weather, F32(lookout.chosen.column))}
    }
  </p>
}

pub view Pacing() {
  <button
    class="primary"
    disabled={game.latest.weather.is_flooding()}
    on.click={game.give(:bring_flood)}
  >
    <Icon name={icons.cloud_rain}/>
    <span>"Bring the flood"</span>
  </button>
  <PaceButton pace={:paused} label="Pause" icon={icons.pause}/>
  <PaceButton pace={:fast} label="Hurry" icon={icons.fast_forward}/>
}

view PaceButton(pace: Pace, label: Str, icon: icons.Drawing) {
  <button
    class="icon"
    aria-label={label}
    data-tip={label}
    aria-pressed={game.pace == pace}
    on.click={game.toggle_pace(pace)}
  >
    <Icon name={icon}/>
  </button>
}
