// The tools and the yard's count of boulders, at the bottom left of the main picture.
import icons { Icon }
import ./game
import ./tools
import ../haulage
import ../orders { Tool }

table icon_of(tool: Tool) -> icons.Drawing {
  :pier => icons.landmark
  :rock => icons.mountain
  :lift => icons.shovel
}

pub view Toolbar() {
  live on_the_way = haulage.boulders_in(game.latest.loads)

  <div class="toolbar">
    <div class="segmented" role="group" aria-label="Tool">
      for tool in Tool.all {
        <button aria-pressed={tools.held == tool} on.click={tools.pick_up(tool)}>
          <Icon name={icon_of(tool)}/>
          {tool.label}
        </button>
      }
    </div>
    <p class="yard">
      {game.latest.yard.with_noun("boulder", "boulders")}
      if @on_the_way > 0 { ", " <span>"{@on_the_way} on the way"</span> }
    </p>
    <p class="hint">{tools.held.hint}</p>
  </div>
}
