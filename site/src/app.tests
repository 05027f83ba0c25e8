// Whole floods, played from a new game. Each part of the page has its own tests beside it, and the
// helpers that they share are in testing/.
import test_tabs { becomes_true, css }
import ./model/crossing { Crossing }
import ./testing/opening { open_river }
import ./testing/playing { go_back_in, hurry_until, press_label }
import ./testing/pointing { click_at }
import ./testing/reading { forecast, ledger_rows, results_at, yard }

with test_tabs

// README.md shows a new player these same steps.
test "a first flood takes three bridges, and three loads of rock save them at the second try" {
  set_time_limit(15m)
  tab = open_river()
  hurry_until(tab, "Flood 2 in")
  expect tab.has_text(css(".toast"), "4 of 7 bridges stood.")

  go_back_in(tab)
  for (site, k) in [(Crossing.bend, 2), (Crossing.narrows, 1), (Crossing.crooked, 2)] {
    expect results_at(tab, site)[k - 1] == "Fell in flood 1"
    press_label(tab, site, k)
  }

  expect yard(tab) == "36 boulders"
  tab.click("Pause")
  expect becomes_true(50s, () => forecast(tab).starts_with("Flood 2 in"))
  expect tab.is_visible(
    "Flood 1 has passed. All seven bridges stood! "
      + "Unseen, the river dug to within 50 cm of a footing at Willow Island."
  )
  expect ledger_rows(tab, "floods") == ["1 3.2 m 7 0 2"] and yard(tab) == "60 boulders"
}

test "a flood that finds no pier has a notice, an inspection and a row that say so" {
  set_time_limit(10m)
  tab = open_river()
  tab.click("Pause")
  for meters in [14.0, 28.0, 42.0] { click_at(tab, :cut(:ford, meters)) }
  tab.click("Bring the flood")
  hurry_until(tab, "Flood 2 in")
  expect tab.is_visible("Flood 1 has passed. No bridge stood.")

  tab.click("Inspect flood 1")
  expect tab.is_visible("No pier stood as this flood began.")
  tab.click("Close")
  expect ledger_rows(tab, "floods") == ["1 3.2 m 0 0 1"]
  tab.click("Ledger")
  expect tab.is_visible("Your bridges have stood 0 times out of 7.")
}
