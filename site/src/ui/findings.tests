import test_tabs { css, wait }
import ../testing/opening { open_save, open_undrawn, reload }
import ../testing/playing { wait_for_forecast }
import ../testing/pointing { click_at }
import ../testing/reading { forecast, in_the_cut, inspection_lines, results_at }
import ../testing/saved_games { tried_twice }

with test_tabs

test "the first flood can be inspected once it has passed, and each pier's label has its result" {
  set_time_limit(10m)
  tab = open_undrawn()
  tab.click("Hurry")
  wait_for_forecast(tab, "Flood 1 is falling")
  tab.press("i")
  expect tab.is_visible("There's no flood to inspect yet.") and tab.count(css("dialog[open]")) == 0
  expect tab.count(css(".aftermath, .result")) == 0

  wait_for_forecast(tab, "Flood 2 in")
  lines = inspection_lines(tab)
  expect lines.size == 18 and lines[17] == "Long Sands 54 m 194 cm"
  expect lines[..5] == [
    "Heron Bend 34 m Fell", "The Narrows 20 m Fell", "Crooked Mile 38 m Fell",
    "Willow Island 16 m 48 cm", "Miller's Ford 42 m 51 cm",
  ]

  // The river waits while the inspection is open.
  tab.click("Inspect flood 1")
  countdown = forecast(tab)
  wait(3s)
  expect forecast(tab) == countdown
  tab.press_in("Willow Island 16 m", "enter")
  tab.click("Pause")
  expect in_the_cut(tab) == "Willow Island"
  results = tab.texts(css(".spare .result"))
  expect results.size == 4 and results[0] == "48 cm in flood 1"

  for _ in 0..2 { click_at(tab, :cut(:island, 16.0)) }
  expect tab.count(css(".spare")) == 4 and results_at(tab, :island) == results[1..]
  expect inspection_lines(tab) == lines

  reload(tab)
  expect inspection_lines(tab) == lines and results_at(tab, :island) == results

  // In the next flood the labels have no results, but the last one can still be inspected.
  tab.click("Bring the flood")
  wait(500ms)
  expect results_at(tab, :island).is_empty() and inspection_lines(tab) == lines
}

test "the keys reach every line of the longest inspection, in a small window" {
  set_time_limit(8m)
  tab = open_undrawn()
  tab.resize(640, 360)
  open_save(tab, tried_twice())
  tab.press("i")
  var reached = Set<Text>()
  for _ in 0..60 {
    tab.press("tab")
    wait(100ms)
    if tab.count(css(".row-link:focus")) == 0 { continue }
    reached.add(tab.attribute(css(".row-link:focus"), "aria-label") else panic("it has a label"))
  }

  expect reached.size == 42
}
