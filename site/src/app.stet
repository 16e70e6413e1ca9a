// A page on which to mist and sun stork's-bill seeds, until they drill themselves into the soil.
import widgets/dialog
import widgets/shortcuts { Command }
import widgets/toasts
import widgets/tooltips
import ./ant
import ./bristle
import ./clock
import ./current
import ./drill
import ./elements
import ./guide { Guide }
import ./hands { Tool }
import ./lens { Lens }
import ./masthead { Masthead }
import ./meadow
import ./play
import ./saving
import ./seed
import ./sky
import ./stage { Stage }
import ./stopped { Stopped }
import ./timing { Timing }
import ./toolbox { Toolbox }
import ./turn
import ./watching

// Nothing on the page can back a tip out, except by moving the player's fingers. Only the stage can
// move them, so the clock, a button or an effect can't.
claim never uses drill.Drill.pull except [meadow.Meadow.move_hand]
claim never uses meadow.Meadow.take_hold except [hands.press]
claim never uses meadow.Meadow.move_hand except [hands.move]
claim never uses hands.press except [Stage]
claim never uses hands.move except [Stage]

// Nor can anything drive one down or change a section's moisture, except the meadow's own tick.
claim never uses drill.Drill.wind except [meadow.Meadow.tick]
claim never uses bristle.Bristle.breathe except [meadow.Meadow.tick]

// Only the page's own Put back, which claims to move one thing, puts anything back or rolls it
// over.
claim never uses drill.Drill.lose_twist_and_roll_to except [meadow.Meadow.put_back]
claim never uses meadow.Meadow.put_back except [hands.put_back]

// Nor can it get round those rules by making a seed or the whole meadow afresh, unless the player
// has agreed to start over.
claim never uses seed.Seed.new except [meadow.Meadow.add_seed]
claim never uses meadow.Meadow.new except [play.start_over]
claim never uses current.start_over except [play.start_over]
claim before play.start_over() { dialog.confirm returned true }

// The one other way to replace the meadow is to take up a later garden from storage.
claim never uses current.restore except [saving.take_up]
claim never uses saving.take_up except [saving.play_here, saving.take_up_late_save]

// So that no older meadow gets into storage either, only `save` writes a garden there.
claim never uses Storage.set except [saving.save, turn.take_over, turn.confirm]

// A tab takes the garden over only as it opens, or at the player's word.
claim never uses turn.take_over except [saving.play_here]
claim never uses saving.play_here except [saving.open_garden, Stopped]

// The ants and the sky move only in the page's tick, and only the clock calls for one.
claim never uses ant.Ant.tick except [meadow.Meadow.tick]
claim never uses meadow.Meadow.tick except [clock.tick]
claim never uses sky.Sky.tick except [clock.tick]
claim never uses clock.tick except [clock.run_clock]

type Shortcut = choose(Tool) | put_back | next_seed | flip_sky

const commands: List<Command<Shortcut>> = [
  Command { id: :choose(:mist), label: "Mist", keys: "1" },
  Command { id: :choose(:sun), label: "Sunlight", keys: "2" },
  Command { id: :choose(:seeds), label: "Seeds", keys: "3" },
  Command { id: :choose(:fingers), label: "Fingers", keys: "4" },
  Command { id: :put_back, label: "Put back", keys: "z" },
  Command { id: :next_seed, label: "Next seed", keys: "n" },
  Command { id: :flip_sky, label: "Days and nights", keys: "d" },
]

view Page() {
  var listener = shortcuts.Listener()

  <main
    class="dark"
    class.fast={clock.is_fast}
    on.keydown={match @listener.press(event, commands) {
      some(:choose(tool)) => hands.choose(tool)
      some(:put_back) => hands.put_back()
      some(:next_seed) => watching.show_next()
      some(:flip_sky) => if not event.repeat { elements.flip_sky() }
      none => {}
    }}
  >
    <Masthead on.help={clock.set_reading(true)}/>
    <Stage/>
    <div class="bench"><Toolbox/><Timing/><Lens/></div>
    if clock.is_reading {
      <Guide on.close={clock.set_reading(false)}><shortcuts.Sheet commands={commands}/></Guide>
    }
    <dialog.ConfirmDialog/>
    if not turn.is_ours { <Stopped/> }
    <toasts.ToastList/>
    <tooltips.Tooltips/>
  </main>
}
