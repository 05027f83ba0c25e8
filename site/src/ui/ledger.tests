import test_tabs { BrowserTab, css, wait }
import ../testing/opening { open_undrawn, reload }
import ../testing/playing { go_back_in, hurry_until, start_over, wait_for_forecast }
import ../testing/reading { ledger_rows }

with test_tabs

fn notices(tab: BrowserTab) -> Text { tab.texts(css(".toast")).join(" ") }

test "a game that's left alone has a true row for each flood, and its score after the seventh" {
  set_time_limit(20m)
  tab = open_undrawn()
  tab.click("Hurry")
  for flood in 1..=6 {
    wait_for_forecast(tab, "Flood {flood + 1} in")
    expect notices(tab).contains("Flood {flood} has passed.")
    expect not notices(tab).contains("great flood")
  }

  // The score has to count the floods from before a reload.
  wait(200ms)
  reload(tab)
  tab.click("Hurry")
  wait_for_forecast(tab, "Flood 8 in")
  tab.click("Pause")
  score = "Your bridges have stood 10 times out of 49."
  expect tab.is_visible("That was the great flood. {score} The river goes on.")
  expect ledger_rows(tab, "floods") == [
    "1 3.2 m 4 3 1", "2 3.6 m 2 5 1", "3 3.4 m 4 3 1", "4 4.0 m 0 14 1", "5 3.8 m 0 14 1",
    "6 4.3 m 0 15 1", "7 4.8 m 0 16 1",
  ]

  tab.click("Ledger")
  expect tab.is_visible(css("dialog p", text: score))
  tab.click("Close")

  // Each try of the seventh flood is scored, and has the one row.
  wait(31s)
  expect not notices(tab).contains("great flood")
  go_back_in(tab)
  expect ledger_rows(tab, "floods").size == 6
  hurry_until(tab, "Flood 8 in")
  expect tab.is_visible("That was the great flood. {score} The river goes on.")
  expect ledger_rows(tab, "floods")[5..] == ["6 4.3 m 0 15 1", "7 4.8 m 0 16 2"]

  start_over(tab)
  wait(200ms)
  tab.click("Ledger")
  expect tab.is_visible("No flood has passed yet.")
    and not tab.is_visible(css("dialog p", text: score))
}
