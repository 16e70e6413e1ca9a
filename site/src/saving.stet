// When the garden is saved in the browser, and when it's taken up again. garden_text.stet says how
// it's written.
import storage
import widgets/toasts
import ./clock
import ./current
import ./elements
import ./garden_text
import ./hands
import ./hints
import ./opening { first_visit }
import ./play
import ./progress { milestones_of }
import ./turn
import ./watching

const key = "garden"
const not_restored = "The old garden couldn't be restored, so this is a new one."

// Did the browser refuse the latest save?
var was_refused = false
pub live is_failing = @was_refused and turn.is_ours

// What this tab last took up or saved. Any other text is a later garden, from another tab.
var last_seen: Text? = none

// The last tab takes a moment to hear that this one has taken over, and may save a notch meanwhile.
// Such a late save wins until this tab has had something new of its own to save.
var does_late_save_win = true

// Taking the garden up

task open_garden { play_here() }

pub fn play_here() {
  turn.take_over()
  @does_late_save_win = true
  keep_garden.restart()
  take_up()
}

live late_saves = storage.watch(key, on.outside_change: take_up_late_save())

fn take_up_late_save() {
  if not @does_late_save_win or not turn.confirm() { return }
  if Storage.get(:local, key) is some(text) and garden_text.read(text) is not none { take_up() }
}

fn take_up() {
  // It takes just what's in storage now, and not if that's what this tab last took up or saved.
  // The first visit's stands in only for one that can't be read.
  claim before current.restore(restored) {
    last Storage.get(:local, key) returned some(text)
      and old @last_seen != text
      and last garden_text.read(text) returned found
      and identical(restored, (found else first_visit).meadow)
  }

  text = Storage.get(:local, key) else return
  if text == @last_seen { return }
  found = garden_text.read(text)
  latest = found else first_visit
  current.restore(latest.meadow)
  play.restore(latest.setting)
  @last_seen = text
  if found is none { toasts.show(not_restored, kind: :warning, duration: 0s) }
}

// Saving it

// This saves twice a second, by the real clock or the meadow's, whichever is faster. Each restart
// is a save at once. Nothing is left to do as the page closes, which it may not hear of.
task keep_garden {
  // A notch was gained or pulled, or the tally changed.
  restart on milestones_of(current.meadow)

  // The player turned the lens, dismissed the welcome, flipped the switch, or pressed or let go.
  restart on watching.id, hints.has_begun, elements.sky.is_on, hands.is_pressed

  // Put back uses up the origin, so this is what keeps its result at once.
  restart on current.meadow.origin is none

  // The wait below is to change with the speed.
  restart on clock.is_fast

  loop {
    save()
    await sleep(if clock.is_fast { 125ms } else { 500ms })
  }
}

pub fn save() {
  // Only the tab whose turn it is writes a garden, and that's the garden as it stands.
  claim before Storage.set(_, name, text) {
    if name == key {
      last turn.confirm returned true
        and last garden_text.write(meadow, setting) returned written
        and text == written
        and identical(meadow, current.meadow)
        and identical(setting.sky, elements.sky)
    }
  }

  if not turn.confirm() { return }
  text = garden_text.write(current.meadow, play.setting)
  @was_refused = Storage.get(:local, key) != text and not Storage.set(:local, key, text)
  if @does_late_save_win and is_new(text) { @does_late_save_win = false }
  if not @was_refused { @last_seen = text }
}

// Is this a different garden from the one that was last seen? An older page wrote the same garden
// with fewer fields, so that text is compared as this page would write it.
fn is_new(text: Str) -> Bool {
  seen = @last_seen else return true
  if text == seen { return false }
  garden = garden_text.read(seen) else return true
  text != garden_text.write(garden.meadow, garden.setting)
}
