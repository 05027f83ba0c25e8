// For the page's tests: what a player does.
import test_tabs { BrowserTab, becomes_true, css, role, wait }
import ./opening { open_undrawn, reload }
import ./reading { forecast }
import ../model/crossing { Crossing }

pub fn wait_for_forecast(tab: BrowserTab, start: Str) {
  expect becomes_true(40s, () => forecast(tab).starts_with(start))
}

// Leaves the river paused.
pub fn hurry_until(tab: BrowserTab, start: Str) {
  tab.click("Hurry")
  wait_for_forecast(tab, start)
  tab.click("Pause")
}

// Lets a paused river run for so long.
pub fn play_for(tab: BrowserTab, time: Duration) {
  tab.click("Pause")
  wait(time)
  tab.click("Pause")
}

// Gives a game that has been left alone until so far into its first flood, and paused.
pub fn open_in_flood(time: Duration) -> BrowserTab {
  tab = open_undrawn()
  pause_as_the_flood_begins(tab)
  play_for(tab, time)
  tab
}

// Leaves a game alone until its first flood, and pauses it at the very step with which that began.
pub fn pause_as_the_flood_begins(tab: BrowserTab) {
  hurry_until(tab, "Flood 1 is rising")
  wait(200ms)
  reload(tab)
}

// `k` counts the bridge's piers from the north.
pub fn press_label(tab: BrowserTab, site: Crossing, k: Int) {
  tab.click(role(:tab, site.title))
  tab.click(css(".spare:nth-of-type({k})"))
  wait(200ms)
}

pub fn go_back_in(tab: BrowserTab) {
  tab.click("Try this flood again")
  tab.click("Go back")
  wait(200ms)
  expect tab.is_visible("The river waits until you unpause.")
    and tab.attribute("Pause", "aria-pressed") == "true"
}

pub fn start_over_in(tab: BrowserTab) {
  for button in ["Ledger", "Start over", "Start a new game"] { tab.click(button) }
}

// A small screen has some of its controls folded away.
pub fn unfold(tab: BrowserTab) {
  if tab.is_visible(css(".fold[aria-expanded=false]")) { tab.click("More controls") }
}
