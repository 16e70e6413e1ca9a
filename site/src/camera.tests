import test_tabs { BrowserTab, css, open_tab }
import ./helpers/gestures { press_at }
import ./helpers/readings { frame_of, position_of, sights_of, view_box }
import ./vector { Vector }

with test_tabs

test "a phone shows half of the meadow, and the pointer is right wherever that's panned" {
  tab = open_tab("/")
  tab.resize(390, 800)
  expect view_box(tab) == "250 0 500 460"
  expect not tab.overflows_horizontally(css("html"))
  tab.type("Look along the ground", "500")
  expect view_box(tab) == "500 0 500 460"
  press_at(tab, 900.0, 200.0)
  expect position_of(tab, ".cloud").distance_to(Vector { x: 900.0, y: 200.0 }) < 2.0
  tab.pointer_up()
  tab.resize(1200, 800)
  expect view_box(tab) == "0 0 1000 460" and not tab.is_visible("Look along the ground")
}

test "on a phone, the view follows the keyboard and the lens" {
  tab = open_tab("/")
  tab.resize(390, 800)
  tab.focus(css(".meadow"))
  for _ in 0..20 { tab.press("left") }
  expect view_box(tab) == "140 0 500 460"
  tab.click("Next seed")
  tab.click("Next seed")
  edge = frame_of(tab).left
  expect edge < position_of(tab, "#seed-4 .head").x < edge + 500.0
}

test "after the slider has panned a phone's view, Space sprays a place that's showing" {
  tab = open_tab("/")
  tab.resize(390, 800)
  tab.focus(css(".meadow"))
  for _ in 0..20 { tab.press("left") }
  tab.type("Look along the ground", "500")
  tab.focus(css(".meadow"))
  tab.key_down("space")
  expect view_box(tab) == "500 0 500 460" and position_of(tab, ".cloud").x >= 500.0
}

type Step = arrows(key: Text) | next_seed | slide(to: Int) | turn_phone | mouse_passes

const steps: List<Step> = [
  :arrows("left"), :arrows("right"), :next_seed, :slide(0), :slide(500), :turn_phone, :mouse_passes,
]

fn take_step(tab: BrowserTab, step: Step) {
  has_slider = tab.count(css(".pan")) > 0
  match step {
    :arrows(key) => for _ in 0..3 { tab.press_in(css(".meadow"), key) }
    :next_seed => tab.press("n")
    :slide(to) => if has_slider { tab.type("Look along the ground", "{to}") }
    :turn_phone => if has_slider { tab.resize(800, 390) } else { tab.resize(390, 800) }
    :mouse_passes => {
      tab.hover(css(".meadow"))
      tab.hover("Mist")
    }
  }
}

fn check_sights(tab: BrowserTab) {
  tab.focus(css(".meadow"))
  expect tab.count(css(".sights")) == 1
  sights = sights_of(tab)
  frame = frame_of(tab)
  expect frame.left <= sights.x <= frame.left + frame.width
  tab.press("space")
  expect position_of(tab, ".cloud") == sights
}

test "whatever came before, the keyboard's sights are in view, and Space acts just there" {
  set_time_limit(5m)
  tab = open_tab("/")
  tab.set_frame_rate(1)
  tab.resize(390, 800)
  check_sights(tab)
  for first in steps {
    for second in steps {
      take_step(tab, first)
      take_step(tab, second)
      check_sights(tab)
    }
  }
}
