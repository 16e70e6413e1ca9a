// Which part of the meadow is showing. A narrow, upright window shows half of it, so that the seeds
// stay large enough to work with.
import ./terrain

const narrow_window = 700

var window_size = Window.size()
var wanted_middle = terrain.width / 2.0

pub live is_narrow = @window_size.0 < min(narrow_window, @window_size.1)
pub live width = if @is_narrow { terrain.width / 2.0 } else { terrain.width }
pub live left = (@wanted_middle - @width / 2.0).clamp(0.0, terrain.width - @width).round()

pub fn pan_to(new_left: F64) { @wanted_middle = new_left + @width / 2.0 }

// Pans no further than it must to bring this place well into view.
pub fn reveal_x(x: F64) {
  margin = 60.0
  pan_to(@left.clamp(x + margin - @width, x - margin))
}

task follow_window {
  loop {
    await Window.wait_for(["resize"])
    @window_size = Window.size()
  }
}
