import widgets/dialog
import widgets/shortcuts
import ../state/commands

pub view Help() {
  <dialog.Dialog class="help" aria-label="How it works" on.close={commands.close_help()}>
    <h2>"From a test strip to a finished print"</h2>
    <ol>
      <li>
        <b>"Open a picture"</b>
        " of the straight print, and enter the base time that your test strip gave."
      </li>
      <li>
        <b>"Paint in stops."</b>
        " +1 doubles an area's light and darkens it, and −1 halves it. New paint replaces old."
      </li>
      <li>
        <b>"Look for hatching."</b>
        " If there are more values than cards, close ones share a card, and some may miss. A small area can also be too narrow for a high card's soft edge, and needs a lower card."
      </li>
      <li><b>"Print at 100%,"</b> " paste the outlines on black card, and cut them out."</li>
      <li>
        <b>"Expose each step"</b>
        " without moving the paper. The base exposure is what the lightest area needs, and the cards add the rest."
      </li>
    </ol>
    <p>
      "To paint without a mouse, Tab to the print. The arrow keys move one cell, or ten with Shift, and Space starts or ends a stroke."
    </p>
    <shortcuts.Sheet class="keys" commands={commands.all}/>
    <footer><button on.click={commands.close_help()}>"Close"</button></footer>
  </dialog.Dialog>
}
