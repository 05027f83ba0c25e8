import test_tabs { wait }
import ../testing/opening { open_river }
import ../testing/reading { forecast }

with test_tabs

test "the countdown to a flood can be paused and hurried" {
  set_time_limit(8m)
  tab = open_river()
  expect forecast(tab) == "Flood 1 in 30 s, to 3.2 m"
  tab.click("Pause")
  wait(3s)
  expect forecast(tab) == "Flood 1 in 30 s, to 3.2 m"
  tab.click("Hurry")
  wait(2s)
  expect forecast(tab) == "Flood 1 in 24 s, to 3.2 m"
}
