import test_tabs { open_tab, wait }
import ./helpers { drawn_notches, position_of, tally }

with test_tabs

test "a buried seed is in the same hole after its tab has been hidden, for however long" {
  set_time_limit(2m)
  tab = open_tab("/")
  tab.set_frame_rate(10)
  wait(9s)
  expect tally(tab) == ["3", "1", "0", "0"]
  (head, notches) = (position_of(tab, "#seed-2 .head"), drawn_notches(tab, 2))
  expect notches > 0
  tab.hide()
  wait(each(10s, 1h))
  tab.show()
  wait(300ms)
  expect tally(tab) == ["3", "1", "0", "0"]
  expect position_of(tab, "#seed-2 .head").x == head.x and drawn_notches(tab, 2) >= notches
}
