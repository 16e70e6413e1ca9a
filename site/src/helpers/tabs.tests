// Ways to open the page, other than on a plain first visit.
import test_tabs { BrowserTab, open_blank_tab }
import ../garden { Setting }
import ../garden_text
import ../meadow { Meadow }
import ../sky { Sky }

// The lens and the sun are on the meadow's first seed.
pub fn text_to_keep(meadow: Meadow, sky: Sky = Sky {}) -> Text {
  seed = meadow.seeds.value_at(0)
  setting = Setting { sun_x: seed.body.points[4].x, watched_id: seed.id, has_begun: true, sky }
  garden_text.write(meadow, setting)
}

// Opens the page in a browser that has kept this text.
pub fn open_kept(text: Str) -> BrowserTab {
  tab = open_blank_tab()
  tab.store(:local, "garden", text)
  tab.visit("/")
  tab
}

pub fn open_on(meadow: Meadow, sky: Sky = Sky {}) -> BrowserTab {
  open_kept(text_to_keep(meadow, sky: sky))
}

pub fn open_with_touch_screen() -> BrowserTab {
  tab = open_blank_tab()
  tab.add_touch_screen()
  tab.visit("/")
  tab
}
