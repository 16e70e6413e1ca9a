// The switch for days and nights, and the hour that it shows.
import test_tabs { css, open_tab, role, wait }
import ./helpers/airs { sky_at }
import ./helpers/gestures { switch_sky }
import ./helpers/readings { dry_sections, hint, hour, position_of, soaked_sections, tally }
import ./helpers/tabs { open_on }
import ./opening { first_meadow }

with test_tabs

test "the switch is off on a first visit, and then a day and a night follow each other" {
  set_time_limit(2m)
  tab = open_tab("/")
  tab.set_frame_rate(10)
  wait(2s)
  expect not tab.is_checked(role(:switch, "Days and nights")) and hour(tab) == ""
  switch_sky(tab)
  expect hour(tab) == "Day 1, 18 s left"
  wait(17.5s)
  expect hour(tab) == "Day 1, 1 s left"

  // Seed 1 is outside the beam, and seed 2 is in it.
  expect dry_sections(tab, 1) == 10
  wait(1s)
  expect hour(tab) == "Night 1, 12 s left"
  wait(11s)
  expect hour(tab) == "Night 1, 1 s left"
  expect soaked_sections(tab, 1) == 10 and soaked_sections(tab, 2) == 10
  wait(1s)
  expect hour(tab) == "Day 2, 18 s left"
}

test "D flips the switch, once however long it's held, and so does Space on the switch" {
  tab = open_tab("/")
  tab.key_down("d")
  tab.key_repeat("d")
  tab.key_up("d")
  expect tab.is_checked("Days and nights")
  tab.press_in("Days and nights", "space")
  expect not tab.is_checked("Days and nights")
  tab.press("d")
  expect tab.is_checked("Days and nights")
}

test "an ant that turned for home at dusk goes all the way, though the switch goes off" {
  set_time_limit(2m)
  tab = open_tab("/")
  tab.set_frame_rate(10)
  switch_sky(tab)
  wait(18.5s)
  var x = position_of(tab, ".ant").x
  expect x.is_near(812.0, 5.0) and not hint(tab).starts_with("An ant is making off")
  switch_sky(tab)
  for _ in 0..20 {
    wait(200ms)
    if tab.count(css(".ant")) == 0 { break }
    now = position_of(tab, ".ant").x
    expect now > x
    x = now
  }

  expect tab.count(css(".ant")) == 0 and tally(tab)[3] == "0"
}

test "starting over returns to dawn of day 1, and leaves the switch as it is" {
  tab = open_tab("/")
  tab.set_frame_rate(10)
  switch_sky(tab)
  wait(3s)
  is_left_on = each(true, false)
  if not is_left_on { switch_sky(tab) }
  tab.click("Start over")
  tab.click("Clear the ground")
  expect tab.is_checked("Days and nights") == is_left_on
  if not is_left_on { switch_sky(tab) }
  expect hour(tab) == "Day 1, 18 s left"
}

test "on a phone the controls fit, stay put as the hour shows, and cover none of the picture" {
  tab = open_on(first_meadow, sky: sky_at(30 * 888 - 12))
  (width, height) = each((390, 800), (800, 390))
  tab.resize(width, height)
  expect hour(tab) == "Night 888, 12 s left"
  expect not tab.overflows_horizontally(css("html, .timing"))
  (stage, speeds) = (tab.bounding_box(css(".stage")), tab.bounding_box("4×"))
  expect not tab.bounding_box(css(".timing")).overlaps(stage)
  tab.press("d")
  expect tab.bounding_box(css(".stage")) == stage and tab.bounding_box("4×") == speeds
}
