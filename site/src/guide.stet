// What these seeds are, and how to play with them. The children list the shortcuts.
import widgets/dialog

pub view Guide(children: view(), on.close) {
  <dialog.Dialog aria-label="Field notes" class="guide" on.close={on.close()}>
    <h2>"Field notes"</h2>
    <p>
      "These are the seeds of the stork's-bill, " <i>"Erodium cicutarium"</i>
      ". Each has a bristle that winds into a corkscrew as it dries and straightens when it's wet."
      " In the wild, dewy nights and sunny days are all that it needs to plant itself."
    </p>
    <ul>
      <li><b>"Each section coils by its own moisture."</b> " Gold is dry, and blue is wet."</li>
      <li>
        <b>"A free tail only swings."</b>
        " One that's braced stores twist, until it turns the tip a notch or springs loose."
        " A pebble holds it best, then a neighbor, then bare soil."
      </li>
      <li>
        <b>"The tip never backs out,"</b>
        " because its hairs point backward. Only your fingers can pull it up."
      </li>
      <li><b>"Ants take loose seeds,"</b> " but can't get at a buried one."</li>
    </ul>
    <h3>"Keys"</h3>
    <p>"Tab to the meadow, aim with the arrow keys, and hold Space to use the tool."</p>
    children()
    <footer><button class="primary" on.click={on.close()}>"Back to the seeds"</button></footer>
  </dialog.Dialog>
}
