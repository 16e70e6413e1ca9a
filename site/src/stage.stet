// The picture of the meadow, which passes what the pointer does on to the player's hands.
import ./effects
import ./hands
import ./picture/ant_picture { AntPicture, Granary }
import ./picture/effect_picture { EffectPicture }
import ./picture/path { xy }
import ./picture/pebble_picture { PebblePicture, PebbleShading }
import ./picture/plant_picture { PlantPicture }
import ./picture/scenery { Scenery }
import ./picture/seed_picture { SeedPicture }
import ./picture/weather_picture { Cloud, Sprayer, Sunbeam, WeatherShading }
import ./play
import ./shape { neck, tip }
import ./terrain
import ./vector { Vector }

fn place_of(event: PointerEvent) -> Vector {
  Vector { x: event.x, y: event.y } * (terrain.width / max(event.width, 1.0))
}

pub view Stage() {
  live view_box = "0 0 {terrain.width} {terrain.height}"

  <div class="stage">
    // The scenery has a layer to itself, so that it isn't painted again for each frame.
    <svg class="backdrop" viewBox={@view_box} aria-hidden="true"><Scenery/></svg>
    <svg
      class="meadow using-{hands.tool.name}"
      viewBox={@view_box}
      role="img"
      aria-label="The meadow"
      on.pointerdown={if event.button == 0 { hands.press(:pointer(event.id), place_of(event)) }}
      on.pointermove={hands.move(:pointer(event.id), place_of(event))}
      on.pointerup={hands.release(:pointer(event.id))}
      on.pointercancel={hands.release(:pointer(event.id))}
      on.pointerleave={hands.look_away()}
    >
      <defs><PebbleShading/><WeatherShading/></defs>
      <Sunbeam x={play.air.sun_x}/>
      for plant in play.meadow.plants key plant.id { <PlantPicture plant={plant}/> }
      for i, pebble in play.meadow.pebbles key i { <PebblePicture pebble={pebble} index={i}/> }
      for id, seed in play.meadow.seeds key id {
        <g class="seed" id="seed-{id}"><SeedPicture seed={seed}/></g>
      }
      if play.watched is some(seed) {
        middle = seed.body.points[tip].toward(seed.body.points[neck], 0.5)
        <circle class="watched" r="33" transform="translate({xy(middle)})"/>
      }
      for effect in effects.showing { <EffectPicture happening={effect.happening}/> }
      <Granary seeds={play.meadow.taken}/>
      for i, ant in play.meadow.ants key i {
        if ant.errand is not :indoors(_) { <AntPicture ant={ant}/> }
      }
      if play.air.mist is some(cloud) { <g clip-path="url(#open-air)"><Cloud at={cloud}/></g> }
      if hands.tool == :mist and hands.aim is some(aim) {
        <Sprayer at={aim} is_squeezed={hands.is_pressed}/>
      }
    </svg>
    <p class="hint" role="status">{play.hint.words}</p>
  </div>
}
