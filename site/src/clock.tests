// When the meadow waits, and how fast it runs.
import test_tabs { BrowserTab, open_tab, wait }
import ./garden_text
import ./helpers/airs { opening_weather, sky_at }
import ./helpers/gestures { aim_at, click_at, press_at, switch_sky }
import ./helpers/readings { chosen_speed, drawn_notches, hour, kept_text, position_of, tally }
import ./helpers/tabs { open_on }
import ./opening { first_meadow }

with test_tabs

// Waiting

test "a buried seed is in the same hole after its tab has been hidden, for however long" {
  set_time_limit(2m)
  tab = open_tab("/")
  tab.set_frame_rate(10)
  wait(9s)
  expect tally(tab) == ["3", "1", "0", "0"]
  (head, notches) = (position_of(tab, "#seed-2 .head"), drawn_notches(tab, 2))
  expect notches > 0
  tab.hide()
  wait(each(10s, 1h))
  tab.show()
  wait(300ms)
  expect tally(tab) == ["3", "1", "0", "0"]
  expect position_of(tab, "#seed-2 .head").x == head.x and drawn_notches(tab, 2) >= notches
}

test "no time passes while a tab is hidden, and the meadow moves on once it's shown" {
  tab = open_tab("/")
  wait(300ms)
  falling = position_of(tab, "#seed-3 .head")
  tab.hide()
  wait(10s)
  tab.show()
  expect position_of(tab, "#seed-3 .head") == falling
  wait(100ms)
  expect position_of(tab, "#seed-3 .head").y > falling.y
}

test "showing a tab doesn't start a meadow that's waiting on the field notes" {
  tab = open_tab("/")
  tab.click("Field notes")
  waiting = position_of(tab, "#seed-3 .head")
  tab.hide()
  tab.show()
  wait(300ms)
  expect position_of(tab, "#seed-3 .head") == waiting
}

test "the sky waits while it's off, in the field notes, and in a hidden or stopped tab" {
  set_time_limit(2m)
  tab = open_tab("/")
  tab.set_frame_rate(10)
  switch_sky(tab)
  wait(2.5s)
  match each("off", "notes", "hidden", "stopped") {
    "off" => {
      switch_sky(tab)
      wait(5s)
      switch_sky(tab)
    }
    "notes" => {
      tab.click("Field notes")
      wait(1m)
    }
    "hidden" => {
      tab.hide()
      wait(1m)
      tab.show()
    }
    else => {
      open_tab("/").close()
      tab.press("d")
      wait(1m)
    }
  }

  expect hour(tab) == "Day 1, 16 s left"
}

// Speed

// How far down seed 3's tip is.
fn fallen_after(ticks: Int) -> F64 {
  var meadow = first_meadow
  for _ in 0..ticks { _ = meadow.tick(opening_weather) }
  meadow.seeds[3].body.points[0].y
}

test "the speeds work by keyboard with the switch off, and a reload comes back at 1×" {
  tab = open_tab("/")
  expect chosen_speed(tab) == ["1×"]
  (label, time) = each(("¼×", 1600ms), ("1×", 400ms), ("4×", 100ms))
  tab.press_in(label, "enter")
  expect chosen_speed(tab) == [label]
  wait(time)
  expect position_of(tab, "#seed-3 .head").y.is_near(fallen_after(24), 0.1)
  tab.reload()
  expect chosen_speed(tab) == ["1×"]
}

test "at 4× the sky waits for the field notes, and starting over leaves the speed" {
  tab = open_on(first_meadow, sky: sky_at(53))
  tab.click("4×")
  tab.click("Field notes")
  wait(1m)
  tab.click("Back to the seeds")
  expect hour(tab) == "Night 2, 7 s left"
  tab.click("Start over")
  tab.click("Clear the ground")
  expect hour(tab) == "Day 1, 18 s left" and tab.is_checked("Days and nights")
  expect chosen_speed(tab) == ["4×"]
}

fn open_copy() -> BrowserTab {
  tab = open_on(first_meadow, sky: sky_at(0))
  tab.set_frame_rate(10)
  tab
}

fn run_for(tab: BrowserTab, speed: Speed, meadow_time: Duration) {
  tab.click(speed.label)
  wait(real_time(speed, meadow_time))
}

table real_time(speed: Speed, meadow_time: Duration) -> Duration {
  :slow   | _ => meadow_time * 4
  :normal | _ => meadow_time
  :fast   | _ => meadow_time / 4
}

// Stops the meadow, and gives all that's kept of it.
fn close_copy(tab: BrowserTab) -> Text {
  tab.click("Field notes")
  wait(1s)
  text = kept_text(tab) else panic("nothing was kept")
  tab.close()
  text
}

// The speeds have equal shares of the eighty seconds.
fn untouched(speeds: [Speed]) -> Text {
  tab = open_copy()
  for speed in speeds { run_for(tab, speed, 80s / speeds.size) }
  expect hour(tab) == "Night 3, 10 s left"
  close_copy(tab)
}

test "eighty of the meadow's seconds leave a garden exactly the same at any speed" {
  set_time_limit(10m)
  plain = untouched([:normal])
  expect garden_text.read(plain)?.setting.sky == some(sky_at(80))
  expect untouched([:fast]) == plain
  expect untouched([:slow]) == plain
  expect untouched([:fast, :normal, :fast, :slow, :fast, :normal, :fast, :fast]) == plain
}

test "a machine with only two frames a second runs slower, and skips nothing" {
  set_time_limit(2m)
  quick = open_copy()
  run_for(quick, :fast, 8s)
  expected = close_copy(quick)
  slow = open_copy()
  slow.set_frame_rate(2)
  slow.click("4×")
  wait(10s)
  expect close_copy(slow) == expected
}

// A tap and a squeeze of mist, which each hang a while, and then every other kind of action.
fn played(speed: Speed) -> Text {
  tab = open_copy()
  tab.click(speed.label)
  step = real_time(speed, 800ms)
  wait(step * 2)
  click_at(tab, 450.0, 290.0)
  wait(step)
  press_at(tab, 500.0, 290.0)
  wait(step)
  tab.pointer_up()
  for (key, x, y) in [("2", 700.0, 200.0), ("3", 300.0, 100.0), ("4", 62.0, 310.0)] {
    tab.press(key)
    press_at(tab, x, y)
    aim_at(tab, x + 80.0, y - 60.0)
    wait(step)
    tab.pointer_up()
    tab.press("d")
  }

  wait(step)
  close_copy(tab)
}

test "the same actions at the same moments of the meadow's time end the same at any speed" {
  set_time_limit(3m)
  plain = played(:normal)
  expect garden_text.read(plain)?.meadow.scattered == some(5)
  expect played(:fast) == plain and played(:slow) == plain
}
