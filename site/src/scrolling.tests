// The picture may slide under the fingers, by a scroll or a resize, and that mustn't pass for a
// pull.
import test_tabs { BrowserTab, becomes_true, css, open_tab, wait }
import ./helpers/gestures { aim_at, press_at }
import ./helpers/readings { drawn_notches, position_of, tally }
import ./helpers/tabs { open_on }
import ./meadow { about_to_lose_one, drilled_among_pebbles }
import ./vector { Vector }

with test_tabs

type Upset = wheel | home_key | window(width: Int, height: Int)

fn upset_picture(tab: BrowserTab, upset: Upset) {
  match upset {
    :wheel => tab.scroll_by(css(".meadow"), 0.0, -150.0)
    :home_key => tab.press("home")
    :window(width, height) => tab.resize(width, height)
  }
}

// The page is too tall for this window, so it can scroll.
fn shorten_window(tab: BrowserTab) { tab.resize(1000, 520) }

// A first visit in a short window, once seed 2 is two notches deep.
fn open_with_buried_tip() -> BrowserTab {
  tab = open_tab("/")
  tab.set_frame_rate(10)
  shorten_window(tab)
  expect becomes_true(10s, () => drawn_notches(tab, 2) == 2)
  tab
}

// Scrolls the page down, and takes hold of a seed's tip. Returns where that is in the meadow.
fn hold_buried_tip(tab: BrowserTab, seed: Int) -> Vector {
  tab.click("Fingers")
  tab.scroll_by(css(".meadow"), 0.0, 150.0)
  head = position_of(tab, "#seed-{seed} .head")

  // The page hears of a scroll under the pointer only once the drag has made a move.
  press_at(tab, head.x + 1.0, head.y)
  aim_at(tab, head.x, head.y)
  head
}

// Where a place in the meadow is in the window.
fn place_in_window(tab: BrowserTab, place: Vector) -> Vector {
  box = tab.bounding_box(css(".meadow"))
  Vector { x: box.x, y: box.y } + place * box.height / 460.0
}

// Moves the pointer to a place in the window, wherever the picture has got to.
fn point_in_window(tab: BrowserTab, place: Vector) {
  box = tab.bounding_box(css(".meadow"))
  at = (place - Vector { x: box.x, y: box.y }) * 460.0 / box.height
  aim_at(tab, at.x, at.y)
}

test "scrolling the page under fingers that keep still pulls nothing" {
  set_time_limit(2m)
  tab = open_with_buried_tip()
  _ = hold_buried_tip(tab, 2)
  upset_picture(tab, :wheel)
  wait(100ms)
  expect drawn_notches(tab, 2) >= 2
}

test "whatever moves the picture, a tip comes up only when the pointer rises in the window" {
  set_time_limit(2m)
  tab = open_with_buried_tip()
  head = hold_buried_tip(tab, 2)
  pointer = place_in_window(tab, head)
  upset = each(Upset.wheel, :home_key, :window(1000, 1000), :window(1600, 900), :window(390, 800))
  upset_picture(tab, upset)
  wait(100ms)
  point_in_window(tab, Vector { x: 300.0, y: pointer.y })
  wait(100ms)
  now = position_of(tab, "#seed-2 .head")
  expect now.x == head.x and now.y >= head.y

  // A real pull still works, wherever the picture has got to.
  tab.pointer_up()
  press_at(tab, now.x, now.y)
  aim_at(tab, now.x, now.y - 100.0)
  expect tab.texts(css(".depth")) == ["0 of 8 notches"]
}

test "a scroll or a resize that moves the picture any way makes the fingers let go, with no notch lost" {
  set_time_limit(3m)
  tab = open_on(drilled_among_pebbles(3))
  shorten_window(tab)
  head = hold_buried_tip(tab, 1)
  expect tab.is_disabled("Put back")
  upset_picture(tab, each(Upset.wheel, :window(1000, 1000), :window(800, 520), :window(1400, 520)))
  aim_at(tab, head.x, head.y - 100.0)
  expect tab.is_enabled("Put back") and drawn_notches(tab, 1) == 3
}

// A test's window has no scroll bar, so 645 and 641 are as wide as 660 and 656 with one.
test "a pebble stays held, and the picture stays put, as the ants' tally gains a digit" {
  set_time_limit(3m)
  (width, taken) = each((645, 9), (641, 9), (660, 9), (656, 99))
  tab = open_on(about_to_lose_one(taken, [770.0, 400.0]))
  tab.set_frame_rate(10)
  tab.resize(width, 375)
  tab.click("Fingers")
  box = tab.bounding_box(css(".meadow"))
  press_at(tab, 50.0, 312.0)
  expect tally(tab)[3] == "{taken}"
  for step in 0..6 {
    aim_at(tab, 200.0 + 2.0 * F64(step % 2), 100.0)
    wait(200ms)
  }

  expect tally(tab)[3] == "{taken + 1}" and tab.bounding_box(css(".meadow")) == box
  expect position_of(tab, "#pebble-0 .pebble").y < 105.0
}
