// What the player is doing: which tool is in hand, where it's aimed and whether it's pressed.
import widgets/toasts
import ./camera
import ./current
import ./elements
import ./hints
import ./terrain
import ./turn
import ./vector { Vector }
import ./watching

pub table Tool | label: Str | advice: Str {
  mist         | "Mist"     | "Hold to wet"
  sun          | "Sunlight" | "Drag to dry"
  seeds        | "Seeds"    | "Tap to scatter"
  fingers      | "Fingers"  | "Move or pull"
}

// What's holding the tool down. Only that can move it or let it go.
pub type Presser = pointer(id: Int) | keyboard

pub var tool = Tool.mist
pub var aim: Vector? = none
var presser: Presser? = none

pub live is_pressed = @presser is not none

pub fn choose(chosen: Tool) {
  if chosen == @tool { return }
  let_go()
  hints.dismiss_welcome()
  @tool = chosen
}

pub fn press(by: Presser, at: Vector) {
  if @is_pressed { return }
  @presser = by
  hints.dismiss_welcome()
  watching.turn_near(at)
  if @tool == :seeds { drop_seed(at) }
  if @tool == :fingers { current.take_hold(at) }
  move(by, at)
}

fn drop_seed(at: Vector) {
  if current.meadow.has_room() {
    current.drop_seed(at)
    watching.turn_to(current.meadow.scattered)
  } else {
    toasts.show("There's no room for another seed yet.")
  }
}

pub fn move(by: Presser, to: Vector) {
  if @is_pressed and @presser != some(by) { return }
  point = Vector { x: to.x.clamp(0.0, terrain.width), y: to.y.clamp(0.0, terrain.height) }
  @aim = point
  if not @is_pressed { return }
  match @tool {
    :mist => elements.spray(point)
    :sun => elements.shine_on(point)
    :seeds => {}
    :fingers => current.move_hand(point)
  }
}

// The keyboard starts in the middle of the view, just above the seeds, and a pan drags it along.
pub live keyboard_aim = match @aim {
  some(at) => Vector { x: at.x.clamp(camera.left, camera.left + camera.width), y: at.y }
  none => Vector { x: camera.left + camera.width / 2.0, y: terrain.ground_level - 30.0 }
}

pub fn nudge(step: Vector) {
  move(:keyboard, @keyboard_aim + step)
  camera.reveal_x(@keyboard_aim.x)
}

pub fn press_key() { press(:keyboard, @keyboard_aim) }

pub fn release(by: Presser) {
  if @presser == some(by) { let_go() }
}

pub fn let_go() {
  @presser = none
  elements.stop_spraying()
  current.let_go()
}

pub fn look_away() {
  if not @is_pressed { @aim = none }
}

pub fn put_back() {
  // It moves that one thing, and turns back no time.
  claim current.meadow.has_moved_one_thing_since(old current.meadow)
  claim identical(elements.sky, old elements.sky)

  match current.put_back() {
    some(:seed(was)) => {
      watching.turn_to(was.id)
      for point in reverse current.meadow.seeds[was.id].body.points { camera.reveal_x(point.x) }
    }
    some(:pebble(_, was)) => camera.reveal_x(was.center.x)
    none => {}
  }
}

// A button or a key that's let go in another window is never reported.
task let_go_on_blur {
  loop {
    await Window.wait_for(["blur"])
    let_go()
  }
}

task let_go_when_stopped {
  run while not turn.is_ours

  let_go()
  current.forget_origin()
}
