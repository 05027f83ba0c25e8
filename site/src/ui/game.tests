import test_tabs { BrowserTab, css, role, wait }
import ../model/crossing { Crossing }
import ../saves { in_first_layout }
import ../testing/opening { open_river, open_save, open_undrawn, reload, saved_game, saved_in }
import ../testing/playing { go_back_in, hurry_until, press_label, start_over_in, wait_for_forecast }
import ../testing/reading { forecast, in_the_cut, inspection_lines, ledger_rows, results_at, yard }

with test_tabs

const waits = "The river waits until you unpause."
const too_late = "A flood can be tried again once it has passed, until the next begins."

fn chosen_view(tab: BrowserTab) -> Text { tab.texts(css(".legend [aria-pressed=true]")).join(" ") }

fn piers_at_each_crossing(tab: BrowserTab) -> List<Int> {
  Crossing.all.map(site => {
    tab.click(role(:tab, site.title))
    tab.count(css(".spare"))
  })
}

// The bed, water, piers, masons and ledger, as they were at the last save.
fn saved_river(tab: BrowserTab) -> List<u8> { in_first_layout(saved_in(tab)) }

test "a flood that's tried again with no change is the same flood, however it's begun" {
  set_time_limit(15m)
  tab = open_undrawn()
  tab.press("t")
  expect tab.is_visible(too_late) and tab.count(css("dialog[open]")) == 0
  hurry_until(tab, "Flood 2 in")
  (lines, first) = (inspection_lines(tab), saved_river(tab))

  for k, button in ["Pause", "Bring the flood", "Hurry"] {
    go_back_in(tab)
    expect piers_at_each_crossing(tab).sum() == 18 and yard(tab) == "72 boulders"
    expect ledger_rows(tab, "floods").is_empty()
    expect results_at(tab, :bend)[1] == "Fell in flood 1"
    expect results_at(tab, :island)[0] == "48 cm in flood 1"
    expect k > 0 or inspection_lines(tab) == lines

    wait(1m)
    expect forecast(tab) == "Flood 1 waits for you"
    tab.click(button)
    wait(100ms)
    expect forecast(tab).starts_with("Flood 1 is rising") and not tab.is_visible(waits)
    tab.click("Pause")
    hurry_until(tab, "Flood 2 in")
    expect ledger_rows(tab, "floods") == ["1 3.2 m 4 3 {k + 2}"] and yard(tab) == "96 boulders"
    sand = saved_game(tab).state.river.bed.layer(:sand)
    expect (sand.came_in, sand.went_out) == (455_952, 226_952) and saved_river(tab) == first
  }

  for next in ["Latest flood", "Change", "All floods", "Latest flood"] {
    tab.press("v")
    expect chosen_view(tab) == next
  }

  // A new game has nothing to inspect, and starts from the usual view.
  start_over_in(tab)
  wait(200ms)
  expect tab.count(css(".aftermath, .legend button")) == 0
  tab.click("Bring the flood")
  hurry_until(tab, "Flood 2 in")
  expect chosen_view(tab) == "All floods" and ledger_rows(tab, "floods") == ["1 3.2 m 1 0 1"]
}

test "rock saves more piers at each try, with or without reloads, until the next flood begins" {
  set_time_limit(15m)
  is_reloading = each(false, true)
  tab = open_undrawn()
  hurry_until(tab, "Flood 2 in")
  go_back_in(tab)
  hurry_until(tab, "Flood 2 in")

  left = inspection_lines(tab)
  go_back_in(tab)
  if is_reloading { reload(tab) }
  expect tab.is_visible(waits) and inspection_lines(tab) == left
  expect results_at(tab, :crooked) == ["99 cm in flood 1", "Fell in flood 1"]
  press_label(tab, :crooked, 2)
  tab.click("Bring the flood")
  hurry_until(tab, "Flood 1 is at its crest")
  if is_reloading { reload(tab) }
  expect inspection_lines(tab) == left
  hurry_until(tab, "Flood 2 in")
  if is_reloading { reload(tab) }
  expect ledger_rows(tab, "floods") == ["1 3.2 m 5 2 3"] and yard(tab) == "84 boulders"
  expect inspection_lines(tab).filter(line => line.starts_with("Crooked Mile"))
    == ["Crooked Mile 18 m 110 cm 99 cm", "Crooked Mile 38 m 148 cm Fell"]

  expect chosen_view(tab) == "All floods"
  tab.click("Change")
  expect tab.texts(css(".legend p")) == ["0.2 2 m deeper", "0.2 2 m less"]

  go_back_in(tab)
  expect yard(tab) == "60 boulders"
  press_label(tab, :bend, 2)
  press_label(tab, :narrows, 1)
  hurry_until(tab, "Flood 2 in")
  expect ledger_rows(tab, "floods") == ["1 3.2 m 7 0 4"] and yard(tab) == "60 boulders"
  tab.click("Ledger")
  expect tab.is_visible("Your bridges have stood 7 times out of 7.")
  tab.click("Close")

  hurry_until(tab, "Flood 2 is rising")
  tab.press("t")
  expect tab.is_visible(too_late) and not tab.is_visible("Try this flood again")
  expect chosen_view(tab) == "Change"
  hurry_until(tab, "Flood 3 in")
  expect chosen_view(tab) == "Latest flood" and not tab.is_visible("Change")
  expect tab.texts(css(".legend p")) == ["0.5 3 m"]
  expect ledger_rows(tab, "floods")[0] == "1 3.2 m 7 0 4"
  tab.click("Inspect flood 2")
  expect tab.texts(css(".piers th")) == ["Bridge", "Pier", "To spare"]
}

test "going back asks first, with the river held, and undoes the rock tipped in the flood" {
  set_time_limit(15m)
  tab = open_undrawn()
  tab.click("Bring the flood")
  wait(3s)
  press_label(tab, :ford, 2)
  hurry_until(tab, "Flood 2 in 30 s")
  expect piers_at_each_crossing(tab).sum() > 3

  // However long the question is open, the next flood doesn't come.
  (saved, grains) = (saved_in(tab), ledger_rows(tab, "grains"))
  tab.click("Hurry")
  tab.press("t")
  wait(20s)
  expect tab.is_visible("Try this flood again?")
  tab.click("Cancel")
  tab.click("Pause")
  expect ledger_rows(tab, "grains") == grains and saved_in(tab) == saved
  expect yard(tab) == "84 boulders" and ledger_rows(tab, "floods") == ["1 3.2 m 1 0 1"]

  go_back_in(tab)
  expect yard(tab) == "72 boulders" and piers_at_each_crossing(tab) == [3, 0, 0, 0, 0, 0, 0]
  tab.click("Pause")
  wait(100ms)
  expect forecast(tab).starts_with("Flood 1 is rising")
  hurry_until(tab, "Flood 2 in")

  plain = open_undrawn(browser: "other")
  plain.click("Bring the flood")
  hurry_until(plain, "Flood 2 in")
  expect saved_river(tab) == saved_river(plain)
}

test "a save in the first layout has no tries, and has them once another flood has passed" {
  set_time_limit(15m)
  tab = open_undrawn()
  hurry_until(tab, "Flood 2 in")
  open_save(tab, saved_river(tab))
  expect ledger_rows(tab, "floods") == ["1 3.2 m 4 3 1"]
  expect tab.count(css(".aftermath, .result")) == 0
  hurry_until(tab, "Flood 2 is falling")
  expect tab.count(css(".aftermath")) == 0

  hurry_until(tab, "Flood 3 in")
  expect inspection_lines(tab).size == 18
  go_back_in(tab)
  expect ledger_rows(tab, "floods") == ["1 3.2 m 4 3 1"]
    and forecast(tab) == "Flood 2 waits for you"
}

test "the river runs behind the ledger, and while the GPU is lost" {
  set_time_limit(8m)
  tab = open_river()
  if each(true, false) { tab.click("Ledger") } else { tab.lose_gpu(missing_for: 10s) }
  wait(3s)
  expect forecast(tab) == "Flood 1 in 27 s, to 3.2 m"
}

test "starting over keeps the pace, the tool, the layer's switch and the chosen bridge" {
  set_time_limit(8m)
  tab = open_river()
  press_label(tab, :ford, 1)
  tab.click(role(:tab, "Heron Bend"))
  for button in ["Space piers evenly", "Hurry", "Rock", "Deepest digging"] { tab.click(button) }
  wait(200ms)
  expect yard(tab) == "60 boulders" and not tab.is_checked("Masons build for you")

  start_over_in(tab)
  wait(200ms)
  expect yard(tab) == "72 boulders" and tab.is_checked("Masons build for you")
  for button in ["Hurry", "Rock"] { expect tab.attribute(button, "aria-pressed") == "true" }
  expect not tab.is_checked("Deepest digging")
  expect in_the_cut(tab) == "Heron Bend" and tab.texts(css(".state")) == ["Waiting for piers"]
}

test "the river doesn't make up for the time in which its tab was hidden" {
  set_time_limit(8m)
  tab = open_river()
  wait_for_forecast(tab, "Flood 1 in 28 s")
  tab.hide()
  wait(1m)
  tab.show()
  wait(200ms)
  expect forecast(tab) == "Flood 1 in 28 s, to 3.2 m"
  wait(1s)
  expect forecast(tab) == "Flood 1 in 27 s, to 3.2 m"
}
