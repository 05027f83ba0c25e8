// For the page's tests: looking at the pictures.
import test_tabs { BrowserTab, wait }

// Draws the pictures as they are now.
pub fn draw(tab: BrowserTab) {
  tab.set_gpu_drawing(true)
  wait(200ms)
  tab.set_gpu_drawing(false)
}
