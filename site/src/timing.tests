import test_tabs { css, open_tab, role, wait }
import ./helpers { dry_sections, hour, soaked_sections, switch_sky }

with test_tabs

test "the switch is off on a first visit, and then a day and a night follow each other" {
  set_time_limit(2m)
  tab = open_tab("/")
  tab.set_frame_rate(10)
  wait(2s)
  expect not tab.is_checked(role(:switch, "Days and nights")) and hour(tab) == ""
  switch_sky(tab)
  expect hour(tab) == "Day 1, 18 s left"
  wait(17.5s)
  expect hour(tab) == "Day 1, 1 s left"

  // Seed 1 is outside the beam, and seed 2 is in it.
  expect dry_sections(tab, 1) == 10
  wait(1s)
  expect hour(tab) == "Night 1, 12 s left"
  wait(11s)
  expect hour(tab) == "Night 1, 1 s left"
  expect soaked_sections(tab, 1) == 10 and soaked_sections(tab, 2) == 10
  wait(1s)
  expect hour(tab) == "Day 2, 18 s left"
}

test "D flips the switch, once however long it's held, and so does Space on the switch" {
  tab = open_tab("/")
  tab.key_down("d")
  tab.key_repeat("d")
  tab.key_up("d")
  expect tab.is_checked("Days and nights")
  tab.press_in("Days and nights", "space")
  expect not tab.is_checked("Days and nights")
  tab.press("d")
  expect tab.is_checked("Days and nights")
}

test "the sky waits while it's off, in the field notes, and in a hidden or stopped tab" {
  set_time_limit(2m)
  tab = open_tab("/")
  tab.set_frame_rate(10)
  switch_sky(tab)
  wait(2.5s)
  match each("off", "notes", "hidden", "stopped") {
    "off" => {
      switch_sky(tab)
      wait(5s)
      switch_sky(tab)
    }
    "notes" => {
      tab.click("Field notes")
      wait(1m)
    }
    "hidden" => {
      tab.hide()
      wait(1m)
      tab.show()
    }
    else => {
      open_tab("/").close()
      tab.press("d")
      wait(1m)
    }
  }

  expect hour(tab) == "Day 1, 16 s left"
}

test "starting over returns to dawn of day 1, and leaves the switch as it is" {
  tab = open_tab("/")
  tab.set_frame_rate(10)
  switch_sky(tab)
  wait(3s)
  is_left_on = each(true, false)
  if not is_left_on { switch_sky(tab) }
  tab.click("Start over")
  tab.click("Clear the ground")
  expect tab.is_checked("Days and nights") == is_left_on
  if not is_left_on { switch_sky(tab) }
  expect hour(tab) == "Day 1, 18 s left"
}
