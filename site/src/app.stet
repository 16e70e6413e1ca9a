import widgets/dialog
import widgets/toasts
import widgets/tooltips
import ./drill
import ./lens { Lens }
import ./masthead { Masthead }
import ./meadow
import ./stage { Stage }
import ./toolbox { Toolbox }

// Nothing on the page can back a tip out, except by moving the player's fingers.
claim never uses drill.Drill.pull except [meadow.Meadow.move_hand]

view Page() {
  <main class="dark">
    <Masthead/>
    <Stage/>
    <div class="bench"><Toolbox/><Lens/></div>
    <dialog.ConfirmDialog/>
    <toasts.ToastList/>
    <tooltips.Tooltips/>
  </main>
}
