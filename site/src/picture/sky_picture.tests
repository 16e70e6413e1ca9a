import test_tabs { BrowserTab, css, open_tab, wait }
import ../helpers/airs { sky_at }
import ../helpers/gestures { aim_at, press_at, switch_sky }
import ../helpers/readings { position_of }
import ../helpers/tabs { open_on }
import ../meadow { drilled_among_pebbles }

with test_tabs

// The opacity of the beam, and of its outline.
fn beam(tab: BrowserTab) -> List<Text> {
  [".sunbeam .light", ".sunbeam .outline"].map(it => tab.attribute(css(it), "opacity") else "")
}

test "the sun and then the moon cross the sky from left to right, and dew shows at night" {
  set_time_limit(2m)
  tab = open_tab("/")
  tab.set_frame_rate(10)
  expect not tab.is_visible(css(".sun")) and not tab.is_visible(css(".dew"))
  switch_sky(tab)
  tab.click("4×")
  for (orb, third, darkness) in [(".sun", 1.5s, 0), (".moon", 1s, 1)] {
    wait(third)
    expect tab.count(css(".sun, .moon")) == 1 and position_of(tab, orb).x.is_near(316.7, 2.0)
    expect tab.attribute(css(".darkness"), "style") == "opacity: {darkness};"
    wait(third)
    expect tab.is_visible(css(orb)) and position_of(tab, orb).x.is_near(683.3, 2.0)
    wait(third)
  }
}

test "at night the beam is an outline that can be dragged, and it comes back there" {
  tab = open_on(drilled_among_pebbles(3), sky: sky_at(29))
  tab.set_frame_rate(10)
  expect beam(tab) == ["0", "1"] and tab.is_visible(css(".dew"))
  tab.click("Sunlight")
  press_at(tab, 400.0, 320.0)
  aim_at(tab, 800.0, 320.0)
  tab.pointer_up()
  if each(true, false) { switch_sky(tab) } else { wait(3s) }
  expect beam(tab) == ["1", "0"] and position_of(tab, ".sunbeam").x.is_near(800.0, 2.0)
}

test "at its highest, the sun or the moon is in view and clear of a long hint" {
  tab = open_on(drilled_among_pebbles(3), sky: sky_at(each(9, 24)))
  for (wide, high) in [(1280, 800), (390, 800), (800, 390), (700, 900)] {
    tab.resize(wide, high)
    (orb, stage) = (tab.bounding_box(css(".disc")), tab.bounding_box(css(".stage")))
    expect orb.overlaps(stage) and not orb.overlaps(tab.bounding_box(css(".hint")))
  }
}
