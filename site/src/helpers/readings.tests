// Ways for page tests to read back what the page shows, and what it has kept.
import test_tabs { BrowserTab, css }
import ../terrain
import ../vector { Vector }
import ./paths { numbers_in, points_of }

// Words and controls

pub fn tally(tab: BrowserTab) -> List<Text> { tab.texts(css(".tally dd")) }
pub fn hint(tab: BrowserTab) -> Text { tab.texts(css(".hint")).join("") }
pub fn lens_heading(tab: BrowserTab) -> Text { tab.texts(css(".lens h2")).join("") }

// Such as "Day 3, 5 s left".
pub fn hour(tab: BrowserTab) -> Text { tab.texts(css(".hour > *")).join(", ") }

pub fn chosen_tool(tab: BrowserTab) -> List<Text> {
  tab.texts(css(".tool[aria-pressed=true] strong"))
}

pub fn chosen_speed(tab: BrowserTab) -> List<Text> { tab.texts(css(".timing [aria-pressed=true]")) }

pub fn kept_text(tab: BrowserTab) -> Text? { tab.stored(:local, "garden") }

// The picture

pub fn view_box(tab: BrowserTab, picture: Str = ".meadow") -> Text {
  tab.attribute(css(picture), "viewBox") else panic("it has no view box")
}

// The part of the meadow that a picture shows.
pub data Frame { left: F64, top: F64, width: F64 }

pub fn frame_of(tab: BrowserTab, picture: Str = ".meadow") -> Frame {
  [left, top, width, _] = numbers_in(view_box(tab, picture: picture)) else panic("it isn't a box")
  Frame { left, top, width }
}

// Where something is drawn, from a transform that begins "translate(X Y)".
pub fn position_of(tab: BrowserTab, selector: Str) -> Vector {
  transform = tab.attribute(css(selector), "transform") else panic("it has no transform")
  (numbers, _) = transform["translate(".size..].cut(')')
  [x, y] = numbers_in(numbers) else panic("it isn't placed")
  Vector { x, y }
}

fn path_text(tab: BrowserTab, selector: Str) -> Text {
  tab.attribute(css(selector), "d") else panic("it isn't drawn")
}

pub fn path_of(tab: BrowserTab, selector: Str) -> List<Vector> {
  points_of(path_text(tab, selector))
}

// Where the keyboard is aimed.
pub fn sights_of(tab: BrowserTab) -> Vector { points_of(path_text(tab, ".sights").cut('m').0)[0] }

// Seeds

// The joints of a seed's corkscrew, from its neck.
pub fn screw_of(tab: BrowserTab, seed: Int) -> List<Vector> { path_of(tab, "#seed-{seed} .strain") }

// The line that a section of a seed's bristle is drawn along. The first section is 0.
pub fn strand_path(tab: BrowserTab, seed: Int, section: Int) -> Text {
  path_text(tab, "#seed-{seed} .section:nth-of-type({section + 1}) .back")
}

pub fn soaked_sections(tab: BrowserTab, seed: Int) -> Int {
  tab.count(css("#seed-{seed} .section[stroke='rgb(105 200 235)']"))
}

pub fn dry_sections(tab: BrowserTab, seed: Int) -> Int {
  tab.count(css("#seed-{seed} .section[stroke='rgb(255 200 95)']"))
}

// How deep the tip is drawn, where a notch is six units.
pub fn drawn_notches(tab: BrowserTab, seed: Int) -> Int {
  tip = position_of(tab, "#seed-{seed} .head")
  ((tip.y - terrain.ground_y(tip.x)) / 6.0).round().to_int_clamped(0, 99)
}
