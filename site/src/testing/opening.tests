// For the page's tests: opening the game in a tab, and the save that the tab keeps.
import test_tabs { BrowserTab, open_blank_tab, wait }
import ../saves { Save }

// The river runs without a GPU too, and much faster.
pub fn open_undrawn(browser: Str = "tab", has_touch: Bool = false) -> BrowserTab {
  tab = open_blank_tab(browser: browser)
  if has_touch { tab.add_touch_screen() }
  tab.set_frame_rate(10)
  tab.visit("/")
  wait(200ms)
  tab
}

// Drawing is slow without a real GPU, so it's off except when a test calls `pixels.redraw`.
pub fn open_river(has_touch: Bool = false) -> BrowserTab {
  tab = open_blank_tab()
  if has_touch { tab.add_touch_screen() }
  tab.add_gpu()
  tab.resize(1000, 660, pixel_ratio: 0.75)
  tab.set_frame_rate(10)
  tab.set_gpu_drawing(false)
  tab.visit("/")
  wait(200ms)
  tab
}

pub fn reload(tab: BrowserTab) {
  tab.reload()
  wait(200ms)
}

// Stores a save, and reloads the page so that it opens that one.
pub fn open_save(tab: BrowserTab, saved: [u8]) {
  tab.store_file("game", saved)
  reload(tab)
}

pub fn saved_in(tab: BrowserTab) -> List<u8> {
  (tab.stored_file("game") else panic("there should be a save")).body
}

pub fn saved_game(tab: BrowserTab) -> Save {
  saves.read(saved_in(tab)) else panic("the page's save should be readable")
}
