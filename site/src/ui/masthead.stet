// The bar along the top, which has the map of the whole river.
import browser
import icons { Icon }
import widgets/tabs
import ./commands { Sheet }
import ./easel
import ./forecast { Forecast, Pacing }
import ./game
import ./lookout
import ../model/crossing { Crossing }

pub view Masthead() {
  <header class="masthead">
    <div>
      <h1>"Seven Bridges " <em>"in Flood"</em></h1>
      <Forecast/>
    </div>
    <Overview/>
    <div class="controls">
      <Pacing/>
      <Opener sheet={:ledger} label="Ledger" icon={icons.book_open}/>
      <Opener sheet={:guide} label="How to play" icon={icons.circle_question_mark}/>
    </div>
  </header>
}

view Opener(sheet: Sheet, label: Str, icon: icons.Drawing) {
  <button class="icon" aria-label={label} data-tip={label} on.click={commands.show(sheet)}>
    <Icon name={icon}/>
  </button>
}

view Overview() {
  <div class="overview">
    <canvas
      role="img"
      aria-label="The whole river"
      on.mount={easel.mount(:overview, element)}
    ></canvas>
    <tabs.Tabs
      id="crossings"
      aria-label="Crossings"
      items={Crossing.all}
      selected={lookout.chosen}
      on.select={lookout.visit(value)}
    >
      view label(site) {
        <span
          class="marker"
          class.open={game.latest.bridges[Int(site)].is_open()}
          class.close={game.latest.gauges_at(site).any(gauge => gauge.is_close())}
          class.struck={game.latest.commotion.wrecks.any(wreck => wreck.site == site)}
          aria-hidden="true"
        >
          "{Int(site) + 1}"
        </span>
        <span class="sr-only">{site.title}</span>
      }
    </tabs.Tabs>
  </div>
}
