// Keeps the garden in the browser, and takes it up again.
import widgets/toasts
import ./garden
import ./hands
import ./kept
import ./play
import ./progress { milestones_of }

const key = "garden"

// Did the browser refuse the latest save?
pub var is_failing = false

task open_garden { take_up() }

fn take_up() {
  text = Storage.get(:local, key) else return
  found = kept.read(text) else {
    toasts.show(
      "The old garden couldn't be restored, so this is a new one.",
      kind: :warning,
      duration: 0s,
    )
    kept.first_visit
  }

  garden.restore(found.meadow)
  play.restore(found.setting)
}

// This saves at once after anything that mustn't be lost, or that the player has just done, and
// twice a second for the rest. Nothing is left to do as the page closes, which it may not hear of.
task keep_garden {
  restart on milestones_of(garden.meadow),
    play.setting.chosen,
    play.setting.has_begun,
    hands.is_pressed

  loop {
    save()
    await sleep(500ms)
  }
}

pub fn save() {
  @is_failing = not Storage.set(:local, key, kept.write(garden.meadow, play.setting))
}
