import test_tabs { BrowserTab, css, wait }
import ./findings { click_in_cut }
import ./game { go_back_in, hurry_until, yard }
import ./keeper { ledger_rows }
import ../app { open_river }

with test_tabs

test "a double click on “Start a new game” leaves the masons hired" {
  set_time_limit(15m)
  tab = open_river()
  for button in ["Ledger", "Start over"] { tab.click(button) }
  tab.double_click("Start a new game")
  wait(200ms)
  expect tab.is_checked("Masons build for you")
  hurry_until(tab, "Flood 2 in")
  expect ledger_rows(tab, "floods") == ["1 3.2 m 4 3 1"]
}

test "a double click on “Go back” only goes back, and a click a second later uses the tool" {
  set_time_limit(15m)
  tab = open_river()
  tab.resize(1280, 720, pixel_ratio: 0.5)
  hurry_until(tab, "Flood 2 in")
  tab.click("Try this flood again")
  tab.double_click("Go back")
  wait(200ms)
  expect tab.is_checked("Masons build for you") and yard(tab) == "72 boulders"
  hurry_until(tab, "Flood 2 in")
  expect ledger_rows(tab, "floods") == ["1 3.2 m 4 3 2"]

  go_back_in(tab)
  wait(800ms)
  click_in_cut(tab, :ford, 28.0)
  expect tab.count(css(".spare")) == 2
}
