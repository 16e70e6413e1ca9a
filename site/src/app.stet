import widgets/toasts
import ./drill
import ./meadow
import ./stage { Stage }
import ./toolbox { Toolbox }

// Nothing on the page can back a tip out, except by moving the player's fingers.
claim never uses drill.Drill.pull except [meadow.Meadow.move_hand]

view Page() {
  <main class="dark">
    <header><h1>"Seeds That Wind Themselves"</h1></header>
    <Stage/>
    <Toolbox/>
    <toasts.ToastList/>
  </main>
}
