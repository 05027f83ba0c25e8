import test_tabs { BrowserTab, css, wait }
import ./keeper { ledger_rows, open_undrawn, reload, start_over, wait_for_forecast }

with test_tabs

fn notices(tab: BrowserTab) -> Text { tab.texts(css(".toast")).join(" ") }

test "a game that's left alone has a true row for each flood, and its score after the seventh" {
  set_time_limit(20m)
  tab = open_undrawn()
  tab.click("Hurry")
  for flood in 1..=6 {
    wait_for_forecast(tab, "Flood {flood + 1} in")
    expect notices(tab).contains("Flood {flood} has passed.")
    expect not notices(tab).contains("great flood")
  }

  // The score has to count the floods from before a reload.
  wait(200ms)
  reload(tab)
  tab.click("Hurry")
  wait_for_forecast(tab, "Flood 8 in")
  score = "Your bridges have stood 10 times out of 49."
  expect tab.is_visible("That was the great flood. {score} The river goes on.")
  expect ledger_rows(tab, "floods") == [
    "1 3.2 m 4 3", "2 3.6 m 2 5", "3 3.4 m 4 3", "4 4.0 m 0 14", "5 3.8 m 0 14", "6 4.3 m 0 15",
    "7 4.8 m 0 16",
  ]

  tab.click("Ledger")
  expect tab.is_visible(css("dialog p", text: score))
  tab.click("Close")

  start_over(tab)
  wait(200ms)
  tab.click("Ledger")
  expect tab.is_visible("No flood has passed yet.")
    and not tab.is_visible(css("dialog p", text: score))
}
