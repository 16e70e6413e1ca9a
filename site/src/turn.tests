import random
import test_tabs { BrowserTab, becomes_true, css, open_blank_tab, open_tab, wait }
import ./helpers/gestures { aim_at, press_at }
import ./helpers/readings {
  chosen_speed, chosen_tool, drawn_notches, kept_text, position_of, tally,
}
import ./helpers/tabs { open_on }
import ./meadow { drilled_among_pebbles, full_meadow }
import ./vector { Vector }

with test_tabs

fn is_stopped(tab: BrowserTab) -> Bool { tab.is_visible("The garden is open in another tab") }

// Suns and mists seed 1 by turns, and stops as it gains this notch.
fn drill_to(tab: BrowserTab, notches: Int) {
  tab.set_frame_rate(10)
  head = position_of(tab, "#seed-1 .head")
  for _ in 0..10 {
    press_at(tab, head.x, 290.0)
    is_done = becomes_true(5s, () => drawn_notches(tab, 1) == notches)
    tab.pointer_up()
    if is_done or becomes_true(6s, () => drawn_notches(tab, 1) == notches) { return }
  }

  panic("the seed never got that deep")
}

test "two tabs take turns, and each takes up the garden where the other left it" {
  set_time_limit(3m)
  first = open_on(drilled_among_pebbles(2))
  expect drawn_notches(first, 1) == 2 and not is_stopped(first)
  second = open_tab("/")
  expect is_stopped(first) and not is_stopped(second)
  drill_to(second, 5)
  expect drawn_notches(first, 1) == 2
  first.click("Play here")
  expect drawn_notches(first, 1) == 5 and is_stopped(second) and not is_stopped(first)
  drill_to(first, 6)
  second.close()
  first.reload()
  expect drawn_notches(first, 1) == 6
}

test "each tab has its own tool, speed and sound, and still has them when it plays again" {
  first = open_tab("/")
  for button in ["Sound", "4×", "Fingers"] { first.click(button) }
  second = open_tab("/")
  expect chosen_tool(second) == ["Mist"] and chosen_speed(second) == ["1×"]
  expect second.attribute("Sound", "aria-pressed") == some("false")
  first.click("Play here")
  expect not is_stopped(first)
  expect chosen_tool(first) == ["Fingers"] and chosen_speed(first) == ["4×"]
  expect first.attribute("Sound", "aria-pressed") == some("true")
}

test "a stopped tab stands still, and changes nothing that's kept even as it closes" {
  set_time_limit(2m)
  first = open_tab("/")
  second = open_tab("/")
  second.set_frame_rate(10)
  head = position_of(first, "#seed-2 .head")
  wait(2s)
  second.close()
  before = kept_text(first)
  for pressed in ["escape", "escape", "escape", "3", "n", "tab"] { first.press(pressed) }
  first.hide()
  first.show()
  wait(2s)
  expect is_stopped(first) and position_of(first, "#seed-2 .head") == head
  first.close()
  expect kept_text(open_blank_tab()) == before
}

test "a tab that missed the news stops before it saves, even to start over" {
  tab = open_tab("/")
  tab.click("Start over")
  tab.store(:local, key, "another tab's mark", is_heard: false)
  before = kept_text(tab)
  if each(true, false) { tab.click("Clear the ground") } else { wait(1s) }
  expect is_stopped(tab) and kept_text(tab) == before
}

test "fingers that were holding a tip when the tab stopped pull nothing afterward" {
  set_time_limit(2m)
  first = open_on(drilled_among_pebbles(3))
  first.click("Fingers")
  head = position_of(first, "#seed-1 .head")
  press_at(first, head.x, head.y)
  _ = open_tab("/")
  expect is_stopped(first) and drawn_notches(first, 1) == 3
  first.press_in("Play here", "enter")
  aim_at(first, head.x, 40.0)
  expect not is_stopped(first) and drawn_notches(first, 1) == 3
}

test "one tab plays at a time even if the browser won't save, and none goes back to an older garden" {
  set_time_limit(2m)
  first = open_tab("/")
  first.set_frame_rate(10)
  first.set_storage_full(true)
  wait(9s)
  second = open_blank_tab()
  second.set_storage_full(true)
  second.visit("/")
  expect becomes_true(1s, () => is_stopped(first)) and not is_stopped(second)
  first.click("Play here")
  expect becomes_true(1s, () => is_stopped(second)) and tally(first) == ["3", "1", "0", "0"]
  first.set_storage_full(false)
  second.set_storage_full(false)
  wait(1s)
  second.click("Play here")
  expect is_stopped(first) and tally(second) == ["3", "1", "0", "0"]
}

test "clearing the browser's storage doesn't stop the tab, which keeps its garden again" {
  tab = open_tab("/")
  for name in tab.stored_keys(:local) { tab.store(:local, name, none) }
  wait(1s)
  expect not is_stopped(tab) and tab.stored_keys(:local) == ["garden", "turn"]
}

type Absence = reload | hide | new_tab | play_elsewhere | close_and_return

// The tally, and where each buried tip is drawn.
fn standing(tab: BrowserTab) -> (List<Text>, List<(Int, Vector)>) {
  buried = List.filled_by(8, i => 17 + i).filter(id => {
    tab.count(css("#seed-{id}")) == 1 and drawn_notches(tab, id) > 0
  })

  (tally(tab), buried.map(id => (id, position_of(tab, "#seed-{id} .head"))))
}

// The last of the tabs is the one that's playing, both before and after.
fn leave_and_return(edit tabs: List<BrowserTab>, absence: Absence) {
  playing = tabs[tabs.size - 1]
  match absence {
    :reload => playing.reload()
    :hide => {
      playing.hide()
      wait(20s)
      playing.show()
    }
    :new_tab => tabs.push(open_tab("/"))
    :play_elsewhere => if tabs.size > 1 {
      tabs.push(tabs.remove(0))
      tabs[tabs.size - 1].click("Play here")
    }
    :close_and_return => {
      playing.close()
      tabs[tabs.size - 1] = open_tab("/")
    }
  }
}

test "in a full garden, no way of leaving and coming back moves a tip or changes the tally" {
  set_time_limit(3m)
  var tabs: List<BrowserTab> = [open_on(full_meadow())], rng = random.new(1)
  start = standing(tabs[0])
  for _ in 0..3 {
    var absences = Absence.all.list()
    rng.shuffle(edit absences)
    for absence in absences {
      playing = tabs[tabs.size - 1]
      playing.set_frame_rate(10)
      wait(Duration.from_ms(rng.between(100, 900)))
      before = standing(playing)
      leave_and_return(edit tabs, absence)
      expect standing(tabs[tabs.size - 1]) == before
      expect tabs[tabs.size - 1].count(css(".plant")) == 12
      expect tabs.map(is_stopped) == List.filled(tabs.size - 1, true) + [false]
    }
  }

  expect standing(tabs[tabs.size - 1]) != start
}
