// Ways for page tests to work the meadow, and to read its picture back.
import test_tabs { BrowserTab, css }
import ./terrain
import ./vector { Vector }

// Moves the pointer to a place in the picture's own units.
pub fn aim_at(tab: BrowserTab, x: F64, y: F64) { tab.point_at(css(".meadow"), x, y) }

pub fn press_at(tab: BrowserTab, x: F64, y: F64) {
  aim_at(tab, x, y)
  tab.pointer_down()
}

pub fn click_at(tab: BrowserTab, x: F64, y: F64) {
  press_at(tab, x, y)
  tab.pointer_up()
}

// Where something is drawn, from a transform that begins "translate(X Y)".
pub fn position_of(tab: BrowserTab, selector: Str) -> Vector {
  transform = tab.attribute(css(selector), "transform") else panic("it has no transform")
  (numbers, _) = transform["translate(".size..].cut(')')
  [x, y] = numbers.split(' ').list().filter_map(it => it.to_float()) else panic("it isn't placed")
  Vector { x, y }
}

pub fn soaked_sections(tab: BrowserTab, seed: Int) -> Int {
  tab.count(css("#seed-{seed} .section[stroke='rgb(105 200 235)']"))
}

pub fn dry_sections(tab: BrowserTab, seed: Int) -> Int {
  tab.count(css("#seed-{seed} .section[stroke='rgb(255 200 95)']"))
}

// How deep the tip is drawn, where a notch is six units.
pub fn drawn_notches(tab: BrowserTab, seed: Int) -> Int {
  tip = position_of(tab, "#seed-{seed} .head")
  ((tip.y - terrain.ground_y(tip.x)) / 6.0).round().to_int_clamped(0, 99)
}
