// Ways for page tests to work the meadow.
import test_tabs { BrowserTab, css, wait }

// Moves the pointer to a place in the picture's own units.
pub fn aim_at(tab: BrowserTab, x: F64, y: F64) { tab.point_at(css(".meadow"), x, y) }

pub fn press_at(tab: BrowserTab, x: F64, y: F64) {
  aim_at(tab, x, y)
  tab.pointer_down()
}

pub fn click_at(tab: BrowserTab, x: F64, y: F64) {
  press_at(tab, x, y)
  tab.pointer_up()
}

pub fn switch_sky(tab: BrowserTab) { tab.click("Days and nights") }

// Mists a first visit's sunlit seed for four seconds in every ten, eight times at most.
pub fn mist_until_sprouted(tab: BrowserTab) {
  aim_at(tab, 500.0, 290.0)
  for _ in 0..8 {
    if tab.count(css(".plant")) > 0 { break }
    wait(6s)
    tab.pointer_down()
    wait(4s)
    tab.pointer_up()
  }
}
