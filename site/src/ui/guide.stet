// A dialog that says how to play.
import widgets/dialog
import widgets/shortcuts
import ./commands

pub view Guide(on.close) {
  <dialog.Dialog class="reading guide" aria-label="How to play" on.close={on.close()}>
    <h2>"Keep seven bridges up through seven floods"</h2>
    <p>
      "A flood can dig the sand from around a pier, and fill the hole again as it falls. "
      "If the bed drops below the pier's footing, even for a moment, the pier goes."
    </p>
    <ul>
      <li>
        <b>"Set piers"</b>
        " close enough to carry the deck. Each one speeds up the water beside it."
      </li>
      <li>
        <b>"Tip rock"</b>
        " at a pier's upstream nose. It pushes the digging elsewhere, and there's never enough. "
        "Rock that the sand has buried is pale in the cut, and shelters nothing. "
        "In a flood, a load takes five seconds to come, and a ring marks its place until then."
      </li>
      <li>
        <b>"Read the river"</b>
        " after each flood. The colored layer shows the deepest that it has dug, in all floods or "
        "in the latest alone."
      </li>
      <li>
        <b>"Inspect the flood"</b>
        " to see which piers fell, and the least that each of the others had to spare. At low water, "
        "that's also the second line of a pier's label."
      </li>
      <li>
        <b>"Try it again,"</b>
        " as often as you like, until the next one begins. You go back to just before it, and the "
        "river waits while you work. Unpause, and the same flood comes. The last try counts, and "
        "the layer's “Change” shows where it dug deeper than the try before, and where less."
      </li>
    </ul>
    <p>
      "Your game is saved as each flood begins, as each has passed, and when you go back. A reload "
      "comes back to the last save, so whatever you did after that is lost."
    </p>
    <p>
      "Without a mouse, tab to the river. The arrows aim, Enter uses the tool, and + and − zoom."
    </p>
    <shortcuts.Sheet commands={commands.all}/>
    <footer><button autofocus on.click={on.close()}>"Close"</button></footer>
  </dialog.Dialog>
}
