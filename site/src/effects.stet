// The flourishes and sounds that mark what happens in the meadow.
import browser
import ./meadow { Happening }

pub data Effect { key id: Int, happening: Happening }

pub var showing: List<Effect> = []
var shown = 0

pub var is_sound_on = false

// A browser allows sound only after a click, so this is made when sound is first turned on.
var audio: AudioContext? = none

// A seed springs and gains notches again and again, but does each of the rest only once.
fn is_common(happening: Happening) -> Bool {
  happening.kind == :spring or (happening.kind == :notch and not happening.seed.drill.is_sown())
}

// At 4×, the common flourishes would come so thick that they'd flash.
pub action mark(happening: Happening, is_fast: Bool) {
  overlap if running

  if @is_sound_on { sound(happening) }
  if is_fast and is_common(happening) { return }
  @shown += 1
  id = @shown
  @showing.push(Effect { id, happening })
  await sleep(1200ms)
  @showing.retain(effect => effect.id != id)
}

pub fn toggle_sound() {
  @is_sound_on = not @is_sound_on
  if @audio is none and window.supports("AudioContext") { @audio = AudioContext() }
  if @is_sound_on { pluck(523.0, 523.0, 0.3) }
}

// Each notch is the next note of a pentatonic scale, so a seed plays its way down into the soil.
const notch_pitches = [1175.0, 1047.0, 880.0, 784.0, 659.0, 587.0, 523.0, 440.0, 392.0]

fn sound(happening: Happening) {
  pitch = notch_pitches[happening.seed.drill.notches]
  match happening.kind {
    :notch => pluck(pitch, pitch, 0.35)
    :spring => pluck(140.0, 330.0, 0.22)
    :taken => pluck(220.0, 110.0, 0.4)
    :sprouted => pluck(392.0, 784.0, 0.9)
  }
}

// A note that slides from one pitch to another as it dies away.
fn pluck(from_hertz: F64, to_hertz: F64, seconds: F64) {
  context = @audio else return
  now = context.current_time
  tone = OscillatorNode(context, type: :triangle)
  tone.frequency.set_value_at_time(from_hertz, now)
  tone.frequency.exponential_ramp_to_value_at_time(to_hertz, now + seconds / 2.0)
  volume = GainNode(context)
  volume.gain.set_value_at_time(0.15, now)
  volume.gain.exponential_ramp_to_value_at_time(0.001, now + seconds)
  tone.connect(volume)
  volume.connect(context.destination)
  tone.start(now)
  tone.stop(now + seconds)
}
