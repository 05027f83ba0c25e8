// The page. Its parts are in ui/, and ui/game.stet has the loop that runs the world. ui/echoes.stet
// is imported for its task.
import site
import widgets/dialog
import widgets/toasts
import widgets/tooltips
import ./ui/commands
import ./ui/dock { Dock }
import ./ui/echoes
import ./ui/findings { Findings }
import ./ui/game
import ./ui/guide { Guide }
import ./ui/ledger { Ledger }
import ./ui/masthead { Masthead }
import ./ui/stage { Stage }

const config = site.Config { wasm: ["site/src/world"] }

view Page() {
  <main class="dark" on.keydown={commands.press(event)}>
    <Masthead/>
    <Stage/>
    <Dock/>
    if commands.open_sheet == :guide { <Guide on.close={commands.show(none)}/> }
    if commands.open_sheet == :ledger { <Ledger on.close={commands.show(none)}/> }
    if commands.open_sheet == :inspection and game.latest.inspection is some(found) {
      <Findings found={found} on.close={commands.show(none)}/>
    }
    <dialog.ConfirmDialog/>
    <toasts.ToastList/>
    <tooltips.Tooltips/>
  </main>
}
