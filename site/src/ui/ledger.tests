import test_tabs { BrowserTab, css, wait }
import ../testing/opening { open_river, open_undrawn, reload }
import ../testing/playing { go_back_in, hurry_until, start_over_in, wait_for_forecast }
import ../testing/pointing { click_at }
import ../testing/reading { ledger_rows }

with test_tabs

fn notices(tab: BrowserTab) -> Text { tab.texts(css(".toast")).join(" ") }

test "a game that's left alone has a true row for each flood, and its score after the seventh" {
  set_time_limit(20m)
  tab = open_undrawn()
  tab.click("Hurry")
  for flood in 1..=6 {
    wait_for_forecast(tab, "Flood {flood + 1} in")
    expect notices(tab).contains("Flood {flood} has passed.")
    expect not notices(tab).contains("great flood")
  }

  // The score has to count the floods from before a reload.
  wait(200ms)
  reload(tab)
  tab.click("Hurry")
  wait_for_forecast(tab, "Flood 8 in")
  tab.click("Pause")
  score = "Your bridges have stood 10 times out of 49."
  expect tab.is_visible("That was the great flood. {score} The river goes on.")
  expect ledger_rows(tab, "floods") == [
    "1 3.2 m 4 3 1", "2 3.6 m 2 5 1", "3 3.4 m 4 3 1", "4 4.0 m 0 14 1", "5 3.8 m 0 14 1",
    "6 4.3 m 0 15 1", "7 4.8 m 0 16 1",
  ]

  tab.click("Ledger")
  expect tab.is_visible(css("dialog p", text: score))
  tab.click("Close")

  // Each try of the seventh flood is scored, and has the one row.
  wait(31s)
  expect not notices(tab).contains("great flood")
  go_back_in(tab)
  expect ledger_rows(tab, "floods").size == 6
  hurry_until(tab, "Flood 8 in")
  expect tab.is_visible("That was the great flood. {score} The river goes on.")
  expect ledger_rows(tab, "floods")[5..] == ["6 4.3 m 0 15 1", "7 4.8 m 0 16 2"]

  // The floods go on after the great one.
  for flood in 8..=10 { hurry_until(tab, "Flood {flood + 1} in") }
  expect ledger_rows(tab, "floods")[7..] == ["8 3.8 m 0 14 1", "9 4.0 m 0 14 1", "10 3.6 m 1 11 1"]

  start_over_in(tab)
  wait(200ms)
  tab.click("Ledger")
  expect tab.is_visible("No flood has passed yet.")
    and not tab.is_visible(css("dialog p", text: score))
}

test "the ledger's columns add up" {
  set_time_limit(8m)
  tab = open_river()
  tab.click("Rock")
  click_at(tab, :valley(70.0, 30.0))
  wait(1s)
  tab.click("Pause")
  tab.click("Ledger")
  cells = tab.texts(css(".grains tbody td"))
  sand = cells[1..5].map(text => text.replace(",", "").to_int() else panic("it isn't a number"))
  expect cells[0] == "Buckets of sand" and sand.all(count => count > 0)
  expect sand[0] + sand[1] - sand[2] == sand[3] and sand[0] > sand[1] * 100
  expect cells[10..] == ["Boulders", "0", "12", "0", "12"]
  expect tab.is_visible("No flood has passed yet.")
}
