import test_tabs { BrowserTab, css, open_tab }
import ./helpers { position_of, press_at }
import ./vector { Vector }

with test_tabs

fn view_box(tab: BrowserTab) -> Text { tab.attribute(css(".meadow"), "viewBox") else "" }

test "a phone shows half of the meadow, and the pointer is right wherever that's panned" {
  tab = open_tab("/")
  tab.resize(390, 800)
  expect view_box(tab) == "250 0 500 460"
  expect not tab.overflows_horizontally(css("html"))
  tab.type("Look along the ground", "500")
  expect view_box(tab) == "500 0 500 460"
  press_at(tab, 900.0, 200.0)
  expect position_of(tab, ".cloud").distance_to(Vector { x: 900.0, y: 200.0 }) < 2.0
  tab.pointer_up()
  tab.resize(1200, 800)
  expect view_box(tab) == "0 0 1000 460" and not tab.is_visible("Look along the ground")
}

test "on a phone, the view follows the keyboard and the lens" {
  tab = open_tab("/")
  tab.resize(390, 800)
  tab.focus(css(".meadow"))
  for _ in 0..20 { tab.press("left") }
  expect view_box(tab) == "140 0 500 460"
  tab.click("Next seed")
  tab.click("Next seed")
  edge = view_box(tab).cut(' ').0.to_float() else panic("the view has no left edge")
  expect edge < position_of(tab, "#seed-4 .head").x < edge + 500.0
}

test "after the slider has panned a phone's view, Space sprays a place that's showing" {
  tab = open_tab("/")
  tab.resize(390, 800)
  tab.focus(css(".meadow"))
  for _ in 0..20 { tab.press("left") }
  tab.type("Look along the ground", "500")
  tab.focus(css(".meadow"))
  tab.key_down("space")
  expect view_box(tab) == "500 0 500 460" and position_of(tab, ".cloud").x >= 500.0
}
