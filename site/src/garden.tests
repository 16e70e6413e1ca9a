import test_tabs { open_tab, wait }
import ./helpers/readings { drawn_notches, position_of, tally }

with test_tabs

test "a buried seed is in the same hole after its tab has been hidden, for however long" {
  set_time_limit(2m)
  tab = open_tab("/")
  tab.set_frame_rate(10)
  wait(9s)
  expect tally(tab) == ["3", "1", "0", "0"]
  (head, notches) = (position_of(tab, "#seed-2 .head"), drawn_notches(tab, 2))
  expect notches > 0
  tab.hide()
  wait(each(10s, 1h))
  tab.show()
  wait(300ms)
  expect tally(tab) == ["3", "1", "0", "0"]
  expect position_of(tab, "#seed-2 .head").x == head.x and drawn_notches(tab, 2) >= notches
}

test "no time passes while a tab is hidden, and the meadow moves on once it's shown" {
  tab = open_tab("/")
  wait(300ms)
  falling = position_of(tab, "#seed-3 .head")
  tab.hide()
  wait(10s)
  tab.show()
  expect position_of(tab, "#seed-3 .head") == falling
  wait(100ms)
  expect position_of(tab, "#seed-3 .head").y > falling.y
}

test "showing a tab doesn't start a meadow that's waiting on the field notes" {
  tab = open_tab("/")
  tab.click("Field notes")
  waiting = position_of(tab, "#seed-3 .head")
  tab.hide()
  tab.show()
  wait(300ms)
  expect position_of(tab, "#seed-3 .head") == waiting
}
