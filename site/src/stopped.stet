// What a tab shows once another has taken the garden over.
import widgets/dialog
import ./saving

pub view Stopped() {
  // There's nothing to go back to, so Escape doesn't close it.
  <dialog.AlertDialog aria-label="The garden is open in another tab" on.close={}>
    <h2>"The garden is open in another tab"</h2>
    <p>"Only one tab plays it at a time, so this one has stopped."</p>
    <footer><button class="primary" on.click={saving.play_here()}>"Play here"</button></footer>
  </dialog.AlertDialog>
}
