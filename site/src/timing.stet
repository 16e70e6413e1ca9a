// The controls for time: the switch for days and nights, the sky's clock and the speeds.
import ./play { Speed }

pub view Timing() {
  <section class="timing" aria-label="Time">
    <label>
      <input type="checkbox" role="switch" checked={play.sky.is_on} on.change={play.flip_sky()}/>
      "Days and nights"
    </label>
    <p class="hour" role="timer">
      if play.sky.is_on {
        <strong>{play.sky.name()}</strong>
        " "
        <small>"{play.sky.seconds_left()} s left"</small>
      }
    </p>
    <div class="segmented" role="group" aria-label="Speed">
      for speed in Speed.all {
        <button aria-pressed={play.speed == speed} on.click={play.set_speed(speed)}>
          {speed.label}
        </button>
      }
    </div>
  </section>
}
