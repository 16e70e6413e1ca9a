import test_tabs { BrowserTab, css, open_tab, role, wait }
import ./helpers/airs { sky_at }
import ./helpers/gestures { aim_at, click_at, press_at, switch_sky }
import ./helpers/readings {
  chosen_speed, dry_sections, hint, hour, kept_text, position_of, soaked_sections,
}
import ./helpers/tabs { open_kept, open_on }
import ./kept
import ./meadow { drilled_among_pebbles }
import ./opening { first_meadow, opening_weather }

with test_tabs

test "the switch is off on a first visit, and then a day and a night follow each other" {
  set_time_limit(2m)
  tab = open_tab("/")
  tab.set_frame_rate(10)
  wait(2s)
  expect not tab.is_checked(role(:switch, "Days and nights")) and hour(tab) == ""
  switch_sky(tab)
  expect hour(tab) == "Day 1, 18 s left"
  wait(17.5s)
  expect hour(tab) == "Day 1, 1 s left"

  // Seed 1 is outside the beam, and seed 2 is in it.
  expect dry_sections(tab, 1) == 10
  wait(1s)
  expect hour(tab) == "Night 1, 12 s left"
  wait(11s)
  expect hour(tab) == "Night 1, 1 s left"
  expect soaked_sections(tab, 1) == 10 and soaked_sections(tab, 2) == 10
  wait(1s)
  expect hour(tab) == "Day 2, 18 s left"
}

test "D flips the switch, once however long it's held, and so does Space on the switch" {
  tab = open_tab("/")
  tab.key_down("d")
  tab.key_repeat("d")
  tab.key_up("d")
  expect tab.is_checked("Days and nights")
  tab.press_in("Days and nights", "space")
  expect not tab.is_checked("Days and nights")
  tab.press("d")
  expect tab.is_checked("Days and nights")
}

test "the sky waits while it's off, in the field notes, and in a hidden or stopped tab" {
  set_time_limit(2m)
  tab = open_tab("/")
  tab.set_frame_rate(10)
  switch_sky(tab)
  wait(2.5s)
  match each("off", "notes", "hidden", "stopped") {
    "off" => {
      switch_sky(tab)
      wait(5s)
      switch_sky(tab)
    }
    "notes" => {
      tab.click("Field notes")
      wait(1m)
    }
    "hidden" => {
      tab.hide()
      wait(1m)
      tab.show()
    }
    else => {
      open_tab("/").close()
      tab.press("d")
      wait(1m)
    }
  }

  expect hour(tab) == "Day 1, 16 s left"
}

test "starting over returns to dawn of day 1, and leaves the switch as it is" {
  tab = open_tab("/")
  tab.set_frame_rate(10)
  switch_sky(tab)
  wait(3s)
  is_left_on = each(true, false)
  if not is_left_on { switch_sky(tab) }
  tab.click("Start over")
  tab.click("Clear the ground")
  expect tab.is_checked("Days and nights") == is_left_on
  if not is_left_on { switch_sky(tab) }
  expect hour(tab) == "Day 1, 18 s left"
}

test "the speeds work by keyboard with the switch off, and a reload comes back at 1×" {
  tab = open_tab("/")
  expect chosen_speed(tab) == ["1×"]
  (label, time) = each(("¼×", 1600ms), ("1×", 400ms), ("4×", 100ms))
  tab.press_in(label, "enter")
  expect chosen_speed(tab) == [label]
  wait(time)
  expect position_of(tab, "#seed-3 .head").y.is_near(fallen_after(24), 0.1)
  tab.reload()
  expect chosen_speed(tab) == ["1×"]
}

// How far down seed 3's tip is.
fn fallen_after(ticks: Int) -> F64 {
  var meadow = first_meadow
  for _ in 0..ticks { _ = meadow.tick(opening_weather) }
  meadow.seeds[3].body.points[0].y
}

test "at 4× the sky waits for the field notes, and starting over leaves the speed" {
  tab = open_on(first_meadow, sky: sky_at(53))
  tab.click("4×")
  tab.click("Field notes")
  wait(1m)
  tab.click("Back to the seeds")
  expect hour(tab) == "Night 2, 7 s left"
  tab.click("Start over")
  tab.click("Clear the ground")
  expect hour(tab) == "Day 1, 18 s left" and tab.is_checked("Days and nights")
  expect chosen_speed(tab) == ["4×"]
}

fn open_copy() -> BrowserTab {
  tab = open_on(first_meadow, sky: sky_at(0))
  tab.set_frame_rate(10)
  tab
}

fn run_for(tab: BrowserTab, speed: Speed, meadow_time: Duration) {
  tab.click(speed.label)
  wait(real_time(speed, meadow_time))
}

table real_time(speed: Speed, meadow_time: Duration) -> Duration {
  :slow   | _ => meadow_time * 4
  :normal | _ => meadow_time
  :fast   | _ => meadow_time / 4
}

// Stops the meadow, and gives all that's kept of it.
fn close_copy(tab: BrowserTab) -> Text {
  tab.click("Field notes")
  wait(1s)
  text = kept_text(tab) else panic("nothing was kept")
  tab.close()
  text
}

// The speeds have equal shares of the eighty seconds.
fn untouched(speeds: [Speed]) -> Text {
  tab = open_copy()
  for speed in speeds { run_for(tab, speed, 80s / speeds.size) }
  expect hour(tab) == "Night 3, 10 s left"
  close_copy(tab)
}

test "eighty of the meadow's seconds leave a garden exactly the same at any speed" {
  set_time_limit(10m)
  plain = untouched([:normal])
  expect kept.read(plain)?.setting.sky == some(sky_at(80))
  expect untouched([:fast]) == plain
  expect untouched([:slow]) == plain
  expect untouched([:fast, :normal, :fast, :slow, :fast, :normal, :fast, :fast]) == plain
}

test "a machine with only two frames a second runs slower, and skips nothing" {
  set_time_limit(2m)
  quick = open_copy()
  run_for(quick, :fast, 8s)
  expected = close_copy(quick)
  slow = open_copy()
  slow.set_frame_rate(2)
  slow.click("4×")
  wait(10s)
  expect close_copy(slow) == expected
}

test "at 4×, a reload goes back by less than one of the meadow's seconds" {
  tab = open_on(drilled_among_pebbles(8), sky: sky_at(0))
  run_for(tab, :fast, 1.9s)
  tab.reload()
  expect hour(tab) == "Day 1, 17 s left"
}

// A tap and a squeeze of mist, which each hang a while, and then every other kind of action.
fn played(speed: Speed) -> Text {
  tab = open_copy()
  tab.click(speed.label)
  step = real_time(speed, 800ms)
  wait(step * 2)
  click_at(tab, 450.0, 290.0)
  wait(step)
  press_at(tab, 500.0, 290.0)
  wait(step)
  tab.pointer_up()
  for (key, x, y) in [("2", 700.0, 200.0), ("3", 300.0, 100.0), ("4", 62.0, 310.0)] {
    tab.press(key)
    press_at(tab, x, y)
    aim_at(tab, x + 80.0, y - 60.0)
    wait(step)
    tab.pointer_up()
    tab.press("d")
  }

  wait(step)
  close_copy(tab)
}

test "the same actions at the same moments of the meadow's time end the same at any speed" {
  set_time_limit(3m)
  plain = played(:normal)
  expect kept.read(plain)?.meadow.scattered == some(5)
  expect played(:fast) == plain and played(:slow) == plain
}

test "on a phone the controls fit, stay put as the hour shows, and cover none of the picture" {
  tab = open_on(first_meadow, sky: sky_at(30 * 888 - 12))
  (width, height) = each((390, 800), (800, 390))
  tab.resize(width, height)
  expect hour(tab) == "Night 888, 12 s left"
  expect not tab.overflows_horizontally(css("html, .timing"))
  (stage, speeds) = (tab.bounding_box(css(".stage")), tab.bounding_box("4×"))
  expect not tab.bounding_box(css(".timing")).overlaps(stage)
  tab.press("d")
  expect tab.bounding_box(css(".stage")) == stage and tab.bounding_box("4×") == speeds
}

test "the hint and the tools stop suggesting sunlight at dusk, until the switch goes off" {
  tab = open_tab("/")
  tab.set_frame_rate(10)
  switch_sky(tab)
  tab.click("4×")
  wait(4.4s)
  expect hint(tab).contains("Give it sunlight") and tab.is_visible("Drag to dry")
  wait(200ms)
  expect hint(tab).contains("The dew unwinds it") and tab.is_visible("Back at dawn")
  switch_sky(tab)
  expect hint(tab).contains("Give it sunlight") and tab.is_visible("Drag to dry")
}

test "flipping the switch dismisses the welcome, which stays away after a reload" {
  tab = open_tab("/")
  expect hint(tab).starts_with("Sunlight winds a bristle up")
  if each(true, false) { tab.press("d") } else { switch_sky(tab) }
  expect hint(tab).starts_with("A loose seed hops")
  tab.reload()
  expect hint(tab).starts_with("A loose seed hops")
}

test "a garden that was kept with the switch on and the welcome showing has words for the night" {
  setting = kept.Setting { ..kept.first_visit.setting, sky: sky_at(20) }
  tab = open_kept(kept.write(first_meadow, setting))
  expect hint(tab).starts_with("Dew unwinds")
  switch_sky(tab)
  expect hint(tab).starts_with("A loose seed hops")
}

test "at 4× no spring or notch bursts, and the words for the tail change at most twice a second" {
  set_time_limit(2m)
  tab = open_tab("/")
  tab.set_frame_rate(20)
  tab.click("4×")
  var last_words = tab.texts(css(".tail")), changed_at = List<Int>()
  for frame in 1..=40 {
    wait(50ms)
    words = tab.texts(css(".tail"))
    if words != last_words { changed_at.push(frame) }
    last_words = words
    expect tab.count(css(".burst")) == 0
  }

  expect changed_at.size > 0 and changed_at.all(frame => frame % 10 == 0)

  // At 1×, these notches would have burst.
  expect tab.texts(css(".depth")) == ["2 of 8 notches"]
}
