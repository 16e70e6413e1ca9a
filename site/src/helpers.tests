// Ways for page tests to work the meadow, and to read its picture back.
import test_tabs { BrowserTab, css, open_blank_tab }
import ./kept { Setting }
import ./meadow { Meadow }
import ./picture/strand { on_axis }
import ./sky { Sky }
import ./terrain
import ./vector { Vector }

// Moves the pointer to a place in the picture's own units.
pub fn aim_at(tab: BrowserTab, x: F64, y: F64) { tab.point_at(css(".meadow"), x, y) }

pub fn press_at(tab: BrowserTab, x: F64, y: F64) {
  aim_at(tab, x, y)
  tab.pointer_down()
}

pub fn click_at(tab: BrowserTab, x: F64, y: F64) {
  press_at(tab, x, y)
  tab.pointer_up()
}

pub fn tally(tab: BrowserTab) -> List<Text> { tab.texts(css(".tally dd")) }
pub fn hint(tab: BrowserTab) -> Text { tab.texts(css(".hint")).join("") }

pub fn switch_sky(tab: BrowserTab) { tab.click("Days and nights") }

// Such as "Day 3, 5 s left".
pub fn hour(tab: BrowserTab) -> Text { tab.texts(css(".hour > *")).join(", ") }

// Where something is drawn, from a transform that begins "translate(X Y)".
pub fn position_of(tab: BrowserTab, selector: Str) -> Vector {
  transform = tab.attribute(css(selector), "transform") else panic("it has no transform")
  (numbers, _) = transform["translate(".size..].cut(')')
  [x, y] = numbers.split(' ').list().filter_map(it => it.to_float()) else panic("it isn't placed")
  Vector { x, y }
}

pub fn soaked_sections(tab: BrowserTab, seed: Int) -> Int {
  tab.count(css("#seed-{seed} .section[stroke='rgb(105 200 235)']"))
}

pub fn dry_sections(tab: BrowserTab, seed: Int) -> Int {
  tab.count(css("#seed-{seed} .section[stroke='rgb(255 200 95)']"))
}

// How deep the tip is drawn, where a notch is six units.
pub fn drawn_notches(tab: BrowserTab, seed: Int) -> Int {
  tip = position_of(tab, "#seed-{seed} .head")
  ((tip.y - terrain.ground_y(tip.x)) / 6.0).round().to_int_clamped(0, 99)
}

// The points of a path such as "M1 2L3 4".
pub fn points_of(path: Str) -> List<Vector> {
  path[1..].split('L').list().map(pair => {
    [x, y] = pair.split(' ').list().filter_map(it => it.to_float()) else panic("it isn't a point")
    Vector { x, y }
  })
}

// How far a drawn section goes round its axis, over the `share` of it that could be measured.
pub data Turn { degrees: F64 = 0.0, share: F64 = 0.0 }

// A path is rounded, so this leaves out an end that's too near the axis to have a clear angle.
pub fn drawn_turn(path: Str, axis: [Vector], section: Int) -> Turn {
  points = points_of(path)
  steps = F64(points.size - 1)
  spokes = List.filled_by(points.size, step => {
    (middle, direction) = on_axis(axis, section + 1, F64(step) / steps)
    offset = points[step] - middle

    // The screw is seen a little from one end, and this is how it would look from straight on.
    Vector { x: direction.cross(offset), y: direction.dot(offset) / 0.3 }
  })

  first = spokes.find_where(it => it.length() >= 3.0) else return Turn {}
  last = spokes.find_last_where(it => it.length() >= 3.0) else first
  var degrees = 0.0
  for i in first..last {
    degrees += spokes[i].cross(spokes[i + 1]).atan2(spokes[i].dot(spokes[i + 1])).to_degrees()
  }

  Turn { degrees, share: F64(last - first) / steps }
}

// The lens and the sun are on the meadow's first seed.
pub fn text_to_keep(meadow: Meadow, sky: Sky = Sky {}) -> Text {
  seed = meadow.seeds.value_at(0)
  setting = Setting { sun_x: seed.body.points[4].x, chosen: seed.id, has_begun: true, sky }
  kept.write(meadow, setting)
}

// Opens the page in a browser that has kept this text.
pub fn open_kept(text: Str) -> BrowserTab {
  tab = open_blank_tab()
  tab.store(:local, "garden", text)
  tab.visit("/")
  tab
}

pub fn open_on(meadow: Meadow, sky: Sky = Sky {}) -> BrowserTab {
  open_kept(text_to_keep(meadow, sky: sky))
}
