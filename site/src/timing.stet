// The controls for time: the switch for days and nights, the sky's clock and the speeds.
import ./clock { Speed }
import ./elements

pub view Timing() {
  <section class="timing" aria-label="Time">
    <label>
      <input
        type="checkbox"
        role="switch"
        checked={elements.sky.is_on}
        on.change={elements.flip_sky()}
      />
      "Days and nights"
    </label>
    <p class="hour" role="timer">
      if elements.sky.is_on {
        <strong>{elements.sky.name()}</strong>
        " "
        <small>"{elements.sky.seconds_left()} s left"</small>
      }
    </p>
    <div class="segmented" role="group" aria-label="Speed">
      for speed in Speed.all {
        <button aria-pressed={clock.speed == speed} on.click={clock.set_speed(speed)}>
          {speed.label}
        </button>
      }
    </div>
  </section>
}
