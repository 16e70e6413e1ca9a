// The controls for time: the switch for days and nights, with the sky's clock.
import ./play

pub view Timing() {
  <section class="timing" aria-label="Time">
    <label>
      <input type="checkbox" role="switch" checked={play.sky.is_on} on.change={play.flip_sky()}/>
      "Days and nights"
    </label>
    <p class="hour" role="timer">
      if play.sky.is_on {
        <strong>{play.sky.name()}</strong>
        <small>"{play.sky.seconds_left()} s left"</small>
      }
    </p>
  </section>
}
