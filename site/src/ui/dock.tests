import test_tabs { css, wait }
import ../testing/opening { open_undrawn }

with test_tabs

test "spacing piers evenly dismisses the masons, even if it moves no pier" {
  set_time_limit(8m)
  tab = open_undrawn()
  tab.click("Space piers evenly")
  wait(200ms)
  expect tab.texts(css(".state")) == ["Open, on 3 piers"]
  expect not tab.is_checked("Masons build for you")
}
