import test_tabs { BrowserTab, css, wait }
import ../saves { with_more_grains }
import ../testing/opening { open_save, open_undrawn, reload, saved_game, saved_in }
import ../testing/playing { start_over_in, wait_for_forecast }
import ../testing/reading { forecast, ledger_rows, yard }

with test_tabs

const reopened = "Your game is back at its last save, and is paused."
const unreadable = "Your saved game couldn't be read, so this is a new one."
const unsaved = "Your game couldn't be saved. You can play on, but a reload may lose it."

fn expect_new_game(tab: BrowserTab) {
  expect forecast(tab) == "Flood 1 in 30 s, to 3.2 m" and yard(tab) == "72 boulders"
  expect tab.attribute("Pause", "aria-pressed") == "false" and not tab.is_visible(reopened)
}

fn expect_reopened(tab: BrowserTab, at: Str) {
  wait(2s)
  expect forecast(tab) == at and tab.is_visible(reopened)
  expect tab.attribute("Pause", "aria-pressed") == "true"
}

fn bring_flood(tab: BrowserTab) {
  tab.click("Bring the flood")
  wait(500ms)
}

test "a game that's reloaded after a flood, and again during the next, ends as if it hadn't been" {
  set_time_limit(15m)
  unbroken = open_undrawn(browser: "other")
  unbroken.click("Hurry")
  for start in ["Flood 2 in", "Flood 3 in"] { wait_for_forecast(unbroken, start) }
  unbroken.click("Pause")

  tab = open_undrawn()
  tab.click("Hurry")
  wait_for_forecast(tab, "Flood 2 in 40 s")
  reload(tab)
  expect_reopened(tab, "Flood 2 in 45 s, to 3.6 m")
  expect yard(tab) == "96 boulders" and tab.count(css(".marker.open")) == 4
  expect ledger_rows(tab, "floods") == ["1 3.2 m 4 3 1"]

  tab.click("Hurry")
  wait_for_forecast(tab, "Flood 2 is falling")
  reload(tab)
  expect_reopened(tab, "Flood 2 is rising: 1.0 m")
  tab.click("Hurry")
  wait_for_forecast(tab, "Flood 3 in")
  expect ledger_rows(tab, "floods") == ["1 3.2 m 4 3 1", "2 3.6 m 2 5 1"]

  // The saves have every cell's grains and water, at the step when flood 2 had passed.
  expect saved_in(tab) == saved_in(unbroken)
}

test "a flood that's brought early is saved, and what's done after that is lost" {
  set_time_limit(8m)
  tab = open_undrawn()
  expect_new_game(tab)
  expect tab.count(css(".toast")) == 0 and tab.stored_file(key) is none
  tab.click(css(".spare:first-of-type"))
  tab.click("Masons build for you")
  bring_flood(tab)
  tab.click(css(".spare:last-of-type"))
  wait(200ms)
  expect yard(tab) == "48 boulders, 12 on the way"

  reload(tab)
  expect_reopened(tab, "Flood 1 is rising: 1.0 m")
  expect yard(tab) == "60 boulders" and not tab.is_checked("Masons build for you")
}

test "a save that's cut short, or has a grain too many, gives a new game and a notice" {
  set_time_limit(8m)
  tab = open_undrawn()
  bring_flood(tab)
  (saved, overfull) = (saved_in(tab), with_more_grains(saved_game(tab), :sand, 1))
  for damaged in [saved[..saved.size - 1], saved[..0], overfull[..]] {
    open_save(tab, damaged)
    expect_new_game(tab)
    expect tab.texts(css(".toast")).size == 1 and tab.is_visible(unreadable)
  }

  // The new game is saved in its turn.
  bring_flood(tab)
  reload(tab)
  expect_reopened(tab, "Flood 1 is rising: 1.0 m")
  expect not tab.is_visible(unreadable)
}

test "if saving fails, play goes on, the player is told once, and the next save is still tried" {
  set_time_limit(8m)
  tab = open_undrawn()
  tab.set_storage_full(true)
  bring_flood(tab)
  expect tab.is_visible(unsaved)

  tab.click("Hurry")
  wait_for_forecast(tab, "Flood 2 in 40 s")
  expect not tab.is_visible(unsaved) and tab.stored_file(key) is none

  tab.set_storage_full(false)
  bring_flood(tab)
  reload(tab)
  expect_reopened(tab, "Flood 2 is rising: 1.0 m")
}

test "of two tabs, the one that saves later wins, and neither disturbs the other's game" {
  set_time_limit(8m)
  (first, second) = (open_undrawn(), open_undrawn())
  first.click(css(".spare:first-of-type"))
  (earlier, later) = each((first, second), (second, first))
  bring_flood(earlier)
  bring_flood(later)
  expect yard(first) == "60 boulders"
  expect yard(second) == "72 boulders"

  reload(earlier)
  expect_reopened(earlier, "Flood 1 is rising: 1.0 m")
  expect earlier.texts(css(".yard")) == later.texts(css(".yard"))
}

test "starting over asks first, and canceling changes neither the game nor its save" {
  set_time_limit(8m)
  tab = open_undrawn()
  tab.click(css(".spare:first-of-type"))
  bring_flood(tab)
  tab.click("Pause")
  (saved, grains) = (saved_in(tab), ledger_rows(tab, "grains"))

  tab.click("Ledger")
  tab.click("Start over")
  wait(200ms)
  expect tab.is_visible("Start over?")
  if each(true, false) { tab.click("Cancel") } else { tab.press("escape") }
  wait(200ms)
  expect not tab.is_visible("Start over?") and tab.texts(css(".grains tbody tr")) == grains
  expect yard(tab) == "60 boulders" and saved_in(tab) == saved
}

test "starting over clears the save, even if the page is reloaded before its next frame" {
  set_time_limit(8m)
  tab = open_undrawn()
  tab.click(css(".spare:first-of-type"))
  bring_flood(tab)
  expect tab.stored_file(key) is not none
  start_over_in(tab)
  if each(true, false) {
    wait(200ms)
    expect_new_game(tab)
  }

  reload(tab)
  expect_new_game(tab)
  expect tab.stored_file(key) is none and tab.count(css(".toast")) == 0
}
