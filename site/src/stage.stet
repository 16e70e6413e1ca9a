// The picture of the meadow.
import ./picture/pebble_picture { PebblePicture, PebbleShading }
import ./picture/scenery { Scenery }
import ./picture/seed_picture { SeedPicture }
import ./play
import ./terrain

pub view Stage() {
  live view_box = "0 0 {terrain.width} {terrain.height}"

  <div class="stage">
    // The scenery has a layer to itself, so that it isn't painted again for each frame.
    <svg class="backdrop" viewBox={@view_box} aria-hidden="true"><Scenery/></svg>
    <svg class="meadow" viewBox={@view_box} role="img" aria-label="The meadow">
      <defs><PebbleShading/></defs>
      for i, pebble in play.meadow.pebbles key i { <PebblePicture pebble={pebble}/> }
      for id, seed in play.meadow.seeds key id { <SeedPicture seed={seed}/> }
    </svg>
  </div>
}
