// The page. Its parts are in ui/, and ui/game.stet has the loop that runs the world.
import site
import widgets/toasts
import widgets/tooltips
import ./ui/dock { Dock }
import ./ui/masthead { Masthead }
import ./ui/stage { Stage }

const config = site.Config { wasm: ["site/src/world"] }

view Page() {
  <main class="dark">
    <Masthead/>
    <Stage/>
    <Dock/>
    <toasts.ToastList/>
    <tooltips.Tooltips/>
  </main>
}
