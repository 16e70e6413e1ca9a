// Keeps the garden in the browser, and takes it up again.
import storage
import widgets/toasts
import ./garden
import ./hands
import ./kept { Garden }
import ./play
import ./progress { milestones_of }
import ./turn

const key = "garden"
const not_restored = "The old garden couldn't be restored, so this is a new one."

// Did the browser refuse the latest save?
var was_refused = false
pub live is_failing = @was_refused and turn.is_ours

// What this tab last took up or saved. Any other text is a later garden, from another tab.
var last_seen: Text? = none

// Has this tab had anything new to save since it took over?
var has_played = false

task open_garden { play_here() }

pub fn play_here() {
  turn.take_over()
  @has_played = false
  keep_garden.restart()
  text = unseen_text() else return
  @last_seen = text
  if kept.read(text) is some(found) {
    take_up(found)
  } else {
    toasts.show(not_restored, kind: :warning, duration: 0s)
    take_up(kept.first_visit)
  }
}

// The last tab takes a moment to hear of this one, and may save a notch meanwhile.
live late_saves = storage.watch(key, on.outside_change: take_up_late_save())

fn take_up_late_save() {
  if @has_played or not turn.confirm() { return }
  text = unseen_text() else return
  found = kept.read(text) else return
  @last_seen = text
  take_up(found)
}

fn unseen_text() -> Text? {
  text = try Storage.get(:local, key)
  if text == @last_seen { none } else { text }
}

fn take_up(found: Garden) {
  garden.restore(found.meadow)
  play.restore(found.setting)
}

// This saves at once after anything that mustn't be lost, or that the player has just done, and
// twice a second for the rest. Nothing is left to do as the page closes, which it may not hear of.
task keep_garden {
  restart on milestones_of(garden.meadow)
  restart on play.setting.chosen, play.setting.has_begun, hands.is_pressed

  loop {
    save()
    await sleep(500ms)
  }
}

pub fn save() {
  if not turn.confirm() { return }
  text = kept.write(garden.meadow, play.setting)
  if text != @last_seen { @has_played = true }
  @was_refused = Storage.get(:local, key) != text and not Storage.set(:local, key, text)
  if not @was_refused { @last_seen = text }
}
