// What these seeds are, and how to play with them. The children list the shortcuts.
import widgets/dialog

pub view Guide(children: view(), on.close) {
  <dialog.Dialog aria-label="Field notes" class="guide" on.close={on.close()}>
    // Otherwise the button would take the focus, and the notes would open scrolled to their end.
    <h2 tabindex="-1" autofocus>"Field notes"</h2>
    <p>
      "These are the seeds of the stork's-bill, " <i>"Erodium cicutarium"</i>
      ". Each has a bristle that winds into a corkscrew as it dries and straightens when it's wet."
      " In the wild, dewy nights and sunny days are all that it needs to plant itself."
    </p>
    <ul>
      <li><b>"Each section coils by its own moisture."</b> " Gold is dry, and blue is wet."</li>
      <li>
        <b>"A free tail only swings."</b>
        " One that's braced stores twist, until it turns the tip a notch or springs loose."
        " A pebble holds it best, then a neighbor, then bare soil."
      </li>
      <li>
        <b>"The tip never backs out,"</b>
        " because its hairs point backward. Only your fingers can pull it up."
      </li>
      <li><b>"Ants take loose seeds,"</b> " but can't get at a buried one."</li>
    </ul>
    <h3>"The rhythm"</h3>
    <p>
      "Let the corkscrew wind right up before you wet it, and unwind before you dry it. Swapping too"
      " soon stores too little twist. The lens says when to wet it, dry it or wait, and when it's"
      " sown and needs water. The seed that it watches has a bright rim."
    </p>
    <h3>"Putting back"</h3>
    <p>
      "Put back returns the seed or pebble that Fingers last took hold of to where it lay. It goes"
      " back one step, once. A seed keeps the moisture that it has now, and a loose one loses its"
      " stored twist. It can't move a tip into the soil or out of it, so it's dimmed for a seed that"
      " has since gained a notch or lost one."
    </p>
    <h3>"Days and nights"</h3>
    <p>"Switch them on, and 18 seconds of daylight alternate with 12 of night."</p>
    <ul>
      <li>
        <b>"Daylight dries every seed,"</b>
        " two thirds as fast as the beam. It hurries plants along, and a ripe one flings its seeds."
      </li>
      <li>
        <b>"Dew wets every seed,"</b>
        " half as fast as mist. A sown seed sprouts after eight seconds of dew or two of mist, and"
        " they add up. Mist wins at any hour."
      </li>
      <li>
        <b>"The beam does nothing at night."</b> " Drag its outline to choose where it returns."
      </li>
      <li>
        <b>"Ants go home at dusk,"</b> " and stay in until morning. One that's hauling carries on."
      </li>
    </ul>
    <h3>"Speed"</h3>
    <p>
      "Watch at ¼×, 1× or 4×. That changes only how long you wait, and these seconds are all the"
      " meadow's. The meadow and its sky wait while you read this, or are away."
    </p>
    <h3>"Keys"</h3>
    <p>"Tab to the meadow, aim with the arrow keys, and hold Space to use the tool."</p>
    children()
    <footer><button class="primary" on.click={on.close()}>"Back to the seeds"</button></footer>
  </dialog.Dialog>
}
