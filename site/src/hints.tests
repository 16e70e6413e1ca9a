// The welcome, and the hints that follow it.
import test_tabs { becomes_true, css, open_tab, wait }
import ./garden { Setting }
import ./garden_text
import ./helpers/airs { sky_at }
import ./helpers/gestures { click_at, switch_sky }
import ./helpers/readings { hint, position_of, tally }
import ./helpers/tabs { open_kept }
import ./opening { first_meadow, opening_setting }

with test_tabs

test "the welcome is about the sprayer, so it goes when another tool is chosen" {
  tab = open_tab("/")
  tab.click("Mist")
  expect hint(tab).ends_with("Press and hold on a seed to mist it.")
  tab.click("Fingers")
  expect hint(tab).starts_with("A loose seed hops")
}

test "flipping the switch dismisses the welcome, which stays away after a reload" {
  tab = open_tab("/")
  expect hint(tab).starts_with("Sunlight winds a bristle up")
  if each(true, false) { tab.press("d") } else { switch_sky(tab) }
  expect hint(tab).starts_with("A loose seed hops")
  tab.reload()
  expect hint(tab).starts_with("A loose seed hops")
}

test "a garden that was kept with the switch on and the welcome showing has words for the night" {
  setting = Setting { ..opening_setting, sky: sky_at(20) }
  tab = open_kept(garden_text.write(first_meadow, setting))
  expect hint(tab).starts_with("Dew unwinds")
  switch_sky(tab)
  expect hint(tab).starts_with("A loose seed hops")
}

test "the hint and the tools stop suggesting sunlight at dusk, until the switch goes off" {
  tab = open_tab("/")
  tab.set_frame_rate(10)
  switch_sky(tab)
  tab.click("4×")
  wait(4.4s)
  expect hint(tab).contains("Give it sunlight") and tab.is_visible("Drag to dry")
  wait(200ms)
  expect hint(tab).contains("The dew unwinds it") and tab.is_visible("Back at dawn")
  switch_sky(tab)
  expect hint(tab).contains("Give it sunlight") and tab.is_visible("Drag to dry")
}

test "a puff of mist makes an ant let go, as the hint says" {
  set_time_limit(2m)
  tab = open_tab("/")
  tab.set_frame_rate(10)
  click_at(tab, 100.0, 100.0)
  expect becomes_true(40s, () => hint(tab).starts_with("An ant is making off"))
  ant = position_of(tab, ".ant")
  click_at(tab, ant.x, ant.y)
  wait(200ms)
  expect not hint(tab).starts_with("An ant is making off")
  expect becomes_true(5s, () => tab.count(css(".ant")) == 0)
  expect tally(tab)[3] == "0"
}
