import icons { Icon }
import widgets/toasts
import ./drill
import ./effects
import ./lens { Lens }
import ./meadow
import ./stage { Stage }
import ./toolbox { Toolbox }

// Nothing on the page can back a tip out, except by moving the player's fingers.
claim never uses drill.Drill.pull except [meadow.Meadow.move_hand]

view Page() {
  <main class="dark">
    <header>
      <h1>"Seeds That Wind Themselves"</h1>
      <button class="ghost" aria-pressed={effects.is_sound_on} on.click={effects.toggle_sound()}>
        <Icon name={if effects.is_sound_on { icons.volume_2 } else { icons.volume_x }}/>
        "Sound"
      </button>
    </header>
    <Stage/>
    <div class="bench"><Toolbox/><Lens/></div>
    <toasts.ToastList/>
  </main>
}
