// The page. Its parts are in ui/, and ui/game.stet has the loop that runs the world.
import site
import widgets/toasts
import widgets/tooltips
import ./ui/dock { Dock }
import ./ui/ledger { Ledger }
import ./ui/masthead { Masthead }
import ./ui/stage { Stage }

const config = site.Config { wasm: ["site/src/world"] }

view Page() {
  var shows_ledger = false

  <main class="dark">
    <Masthead on.ledger={@shows_ledger = true}/>
    <Stage/>
    <Dock/>
    if @shows_ledger { <Ledger on.close={@shows_ledger = false}/> }
    <toasts.ToastList/>
    <tooltips.Tooltips/>
  </main>
}
