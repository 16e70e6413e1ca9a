// The picture of the meadow, which passes what the pointer does on to the player's hands.
import browser
import ./camera
import ./current
import ./effects
import ./elements
import ./hands
import ./hints
import ./picture/ant_picture { AntPicture, Granary }
import ./picture/effect_picture { EffectPicture }
import ./picture/path { xy }
import ./picture/pebble_picture { PebblePicture, PebbleShading }
import ./picture/plant_picture { PlantPicture }
import ./picture/scenery { Scenery }
import ./picture/seed_picture { SeedPicture }
import ./picture/sky_picture { SkyPicture }
import ./picture/weather_picture { Cloud, Sprayer, Sunbeam, WeatherShading }
import ./progress { words_for }
import ./saving
import ./shape { neck, tip }
import ./terrain
import ./vector { Vector }
import ./watching

fn place_of(event: PointerEvent) -> Vector {
  scale = camera.width / max(event.width, 1.0)
  Vector { x: camera.left + event.x * scale, y: event.y * scale }
}

fn is_main_button_down(event: PointerEvent) -> Bool {
  mouse = browser.event_of(event.handle)?.as<MouseEvent>() else panic("a pointer has buttons")
  mouse.buttons & 1 == 1
}

// Where the picture's edges are in the window, in pixels.
data Edges { left: F64 = 0.0, top: F64 = 0.0, bottom: F64 = 0.0 }

var edges_at_press = Edges {}

fn edges_of(event: PointerEvent) -> Edges {
  top = event.client_y - event.y
  Edges { left: event.client_x - event.x, top, bottom: top + event.height }
}

fn has_shifted_since_press(event: PointerEvent) -> Bool {
  (now, was) = (edges_of(event), @edges_at_press)
  [now.left - was.left, now.top - was.top, now.bottom - was.bottom].any(shift => shift.abs() > 1.0)
}

fn press_pointer(event: PointerEvent) {
  if event.button != 0 or hands.is_pressed { return }
  @edges_at_press = edges_of(event)
  hands.press(:pointer(event.id), place_of(event))
}

fn move_pointer(event: PointerEvent) {
  by = hands.Presser.pointer(event.id)

  // There's no pointerup if a menu swallows the release, or while another button is still down.
  if not is_main_button_down(event) { hands.release(by) }

  // A scroll or a resize slides the picture under the fingers, which would pass for a pull.
  if hands.tool == :fingers and has_shifted_since_press(event) { hands.release(by) }
  hands.move(by, place_of(event))
}

const key_step = 15.0

fn use_key(event: KeyEvent) {
  if event.alt or event.ctrl or event.meta { return }
  match event.key {
    "ArrowLeft" => hands.nudge(Vector { x: -key_step })
    "ArrowRight" => hands.nudge(Vector { x: key_step })
    "ArrowUp" => hands.nudge(Vector { y: -key_step })
    "ArrowDown" => hands.nudge(Vector { y: key_step })
    " " => if not event.repeat { hands.press_key() }
    else => return
  }

  event.prevent_default()
}

pub view Stage() {
  live view_box = "{camera.left} 0 {camera.width} {terrain.height}"

  // The watched seed is drawn over the others.
  live back_to_front = current.meadow.seeds.keys().sorted_by(id => id == watching.id)

  <div class="stage">
    // The scenery has a layer to itself, so that it isn't painted again for each frame.
    <svg class="backdrop" viewBox={@view_box} aria-hidden="true"><Scenery/></svg>
    <SkyPicture sky={elements.sky} left={camera.left} across={camera.width}/>
    <svg
      class="meadow using-{hands.tool.name}"
      viewBox={@view_box}
      role="application"
      tabindex="0"
      aria-label="The meadow. Aim with the arrow keys, and hold Space to use the tool."
      on.pointerdown={press_pointer(event)}
      on.pointermove={move_pointer(event)}
      on.pointerup={hands.release(:pointer(event.id))}
      on.pointercancel={hands.release(:pointer(event.id))}
      on.keydown={use_key(event)}
      on.keyup={if event.key == " " { hands.release(:keyboard) }}
      on.blur={hands.release(:keyboard)}
      on.pointerleave={hands.look_away()}
    >
      <defs><PebbleShading/><WeatherShading/></defs>
      <Sunbeam x={elements.weather.sun_x} strength={elements.sky.beam_strength().round_to(2)}/>
      for plant in current.meadow.plants key plant.id { <PlantPicture plant={plant}/> }
      for i, pebble in current.meadow.pebbles key i {
        <g id="pebble-{i}"><PebblePicture pebble={pebble}/></g>
      }
      for id in @back_to_front key id {
        seed = current.meadow.seeds.get(id) else continue
        <g class="seed" id="seed-{id}">
          <SeedPicture seed={seed} is_watched={id == watching.id}/>
        </g>
      }
      if watching.seed is some(seed) {
        middle = seed.body.points[tip].toward(seed.body.points[neck], 0.5)
        <circle class="watched" r="33" transform="translate({xy(middle)})"/>
      }
      for effect in effects.showing { <EffectPicture happening={effect.happening}/> }
      <Granary seeds={current.meadow.taken}/>
      for i, ant in current.meadow.ants key i {
        if ant.errand is not :indoors(_) { <AntPicture ant={ant}/> }
      }
      if elements.weather.mist is some(cloud) {
        <g clip-path="url(#open-air)"><Cloud at={cloud}/></g>
      }
      if hands.tool == :mist and hands.aim is some(aim) {
        <Sprayer at={aim} is_squeezed={hands.is_pressed}/>
      }
      <path class="sights" d="M{xy(hands.keyboard_aim)}m-9 0h18m-9 -9v18"/>
    </svg>
    <p class="hint" role="status">{words_for(hints.hint, elements.weather.light)}</p>
    // This lies over the picture, since a shift in the layout would make the fingers let go.
    if saving.is_failing {
      <p class="not-kept" role="alert">"The garden isn't being kept: saving failed."</p>
    }
    if camera.is_narrow {
      <input
        class="pan"
        type="range"
        aria-label="Look along the ground"
        min="0"
        max={terrain.width - camera.width}
        value={camera.left}
        on.input={camera.pan_to(value)}
      />
    }
  </div>
}
