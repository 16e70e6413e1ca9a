// When the garden is saved in the browser, and when it's taken up again. garden_text.stet says how
// it's written.
import storage
import widgets/toasts
import ./clock
import ./current
import ./elements
import ./garden_text
import ./hands
import ./hints
import ./opening { first_visit }
import ./play
import ./progress { milestones_of }
import ./turn
import ./watching

const key = "garden"
const not_restored = "The old garden couldn't be restored, so this is a new one."

// Did the browser refuse the latest save?
var was_refused = false
pub live is_failing = @was_refused and turn.is_ours

// What this tab last took up or saved. Any other text is a later garden, from another tab.
var last_seen: Text? = none

// What it last took up, as this page would write it. An older page's text says less of the same.
var taken_up: Text? = none

// Has this tab had anything new to save since it took over?
var has_played = false

task open_garden { play_here() }

pub fn play_here() {
  turn.take_over()
  @has_played = false
  keep_garden.restart()
  take_up()
}

// The last tab takes a moment to hear of this one, and may save a notch meanwhile.
live late_saves = storage.watch(key, on.outside_change: take_up_late_save())

fn take_up_late_save() {
  if @has_played or not turn.confirm() { return }
  if Storage.get(:local, key) is some(text) and garden_text.read(text) is not none { take_up() }
}

fn take_up() {
  // It takes just what's in storage now, and not if that's what this tab last took up or saved.
  // The first visit's stands in only for one that can't be read.
  claim before current.restore(restored) {
    last Storage.get(:local, key) returned some(text)
      and old @last_seen != text
      and last garden_text.read(text) returned found
      and identical(restored, (found else first_visit).meadow)
  }

  text = Storage.get(:local, key) else return
  if text == @last_seen { return }
  found = garden_text.read(text)
  latest = found else first_visit
  current.restore(latest.meadow)
  play.restore(latest.setting)
  @last_seen = text
  @taken_up = found.map(it => garden_text.write(it.meadow, it.setting))
  if found is none { toasts.show(not_restored, kind: :warning, duration: 0s) }
}

// This saves at once after anything that mustn't be lost, or that the player has just done, and
// twice a second for the rest, by the real clock or the meadow's, whichever is faster. Nothing is
// left to do as the page closes, which it may not hear of.
task keep_garden {
  restart on milestones_of(current.meadow)
  restart on watching.id, hints.has_begun, elements.sky.is_on, hands.is_pressed
  restart on clock.is_fast, current.meadow.origin is none

  loop {
    save()
    await sleep(if clock.is_fast { 125ms } else { 500ms })
  }
}

pub fn save() {
  // Only the tab whose turn it is writes a garden, and that's the garden as it stands.
  claim before Storage.set(_, name, text) {
    if name == key {
      last turn.confirm returned true
        and last garden_text.write(meadow, setting) returned written
        and text == written
        and identical(meadow, current.meadow)
        and identical(setting.sky, elements.sky)
    }
  }

  if not turn.confirm() { return }
  text = garden_text.write(current.meadow, play.setting)
  if text != @last_seen and text != @taken_up { @has_played = true }
  @was_refused = Storage.get(:local, key) != text and not Storage.set(:local, key, text)
  if not @was_refused { @last_seen = text }
}
