// The hand lens, which shows one seed close up, with what's going on inside it.
import icons { Icon }
import ./bristle { Section, soaked }
import ./current
import ./drill { Brace, Drill, full_depth }
import ./elements
import ./picture/path { line_through }
import ./picture/pebble_picture { PebblePicture }
import ./picture/seed_picture { SeedPicture }
import ./picture/strand { tint_of }
import ./rhythm { advice_for, rhythm_of }
import ./seed { Seed, notch_depth }
import ./shape { tail_start, tip }
import ./terrain { on_ground }
import ./vector { Vector }
import ./watching

// The coils and the barbs stand out from a seed's points by less than this.
const glass_margin = 13.0

fn describe(brace: Brace?) -> Str {
  match brace {
    none => "Tail swinging free"
    some(:soil) => "Tail braced on the soil"
    some(:neighbor) => "Tail braced on a neighbor"
    some(:pebble) => "Tail braced on a pebble"
  }
}

pub view Lens() {
  <section class="lens" aria-label="Hand lens">
    <div class="readings">
      if watching.seed is some(seed) {
        <Glass seed={seed}/>
        <header>
          <h2>"Seed {seed.id}"</h2>
          <Tail key={watching.key} brace={seed.brace}/>
          <button
            class="ghost small"
            disabled={current.meadow.seeds.size < 2}
            on.click={watching.show_next()}
          >
            "Next seed"
            <Icon name={icons.chevron_right}/>
          </button>
        </header>
        rhythm = rhythm_of(seed, elements.weather)
        <p class="rhythm {rhythm.name}">{advice_for(rhythm, elements.weather.light)}</p>
        <dl>
          <Moistures sections={seed.bristle.sections}/>
          <Twist drill={seed.drill}/>
          <Depth notches={seed.drill.notches}/>
        </dl>
      } else {
        <p class="nothing">"There's no seed to put under the lens."</p>
      }
    </div>
  </section>
}

// A bouncing tail would make these words flash, so they change only twice a second.
view Tail(brace: Brace?) {
  var shown = brace

  task glimpse {
    loop {
      await sleep(500ms)
      @shown = watching.seed?.brace
    }
  }

  <p class="tail" class.braced={@shown is not none}>{describe(@shown)}</p>
}

// It shows the head and the whole corkscrew, and so comes closer as that winds up and shortens.
view Glass(seed: Seed) {
  live shown = seed.body.points[..=tail_start].list()
  live middle = @shown[tip].toward(@shown[tail_start], 0.5)
  live reach = @shown.map(point => point.distance_to(@middle)).max() else panic("it has no points")
  live field = 2.0 * (@reach + glass_margin)
  live corner = @middle - Vector { x: @field, y: @field } / 2.0
  live ground = line_through(List.filled_by(9, i => on_ground(@corner.x + @field * F64(i) / 8.0)))

  <svg class="glass" viewBox="{@corner.x} {@corner.y} {@field} {@field}" aria-hidden="true">
    <path class="earth" d="{@ground}v{@field}h{-@field}Z"/>
    if seed.drill.is_buried() {
      mouth = on_ground(seed.body.points[tip].x)
      for notch in 1..=full_depth {
        <path class="rung" d="M{mouth.x - 7.0} {mouth.y + F64(notch) * notch_depth}h14"/>
      }
    }
    for i, pebble in current.meadow.pebbles key i { <PebblePicture pebble={pebble}/> }
    <SeedPicture seed={seed}/>
  </svg>
}

view Moistures(sections: [Section]) {
  <div>
    <dt>"Moisture, head to tail"</dt>
    <dd class="moistures">
      for i, section in sections key i {
        percent = section.moisture * 100 / soaked
        tint = tint_of(section)
        <span
          role="img"
          aria-label="Section {i + 1}: {percent}%"
          style.height="{12 + percent * 88 / 100}%"
          style.background-color="rgb({tint.red} {tint.green} {tint.blue})"
        ></span>
      }
    </dd>
  </div>
}

// The bar is full when there's enough twist for the next notch.
view Twist(drill: Drill) {
  live degrees = drill.stored.abs()

  <div>
    <dt>"Stored twist"</dt>
    <dd class="twist">
      <span class="track">
        <span style.width="{min(@degrees * 100 / drill.notch_cost(), 100)}%"></span>
      </span>
      if drill.is_sown() { "{@degrees}°" } else { "{@degrees}° of {drill.notch_cost()}°" }
    </dd>
  </div>
}

view Depth(notches: Int) {
  <div>
    <dt>"Depth"</dt>
    <dd class="depth">
      <span class="pips">
        for notch in 1..=full_depth { <span class.reached={notch <= notches}></span> }
      </span>
      "{notches} of {full_depth} notches"
    </dd>
  </div>
}
