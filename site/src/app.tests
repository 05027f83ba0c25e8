import test_tabs { TestColor, css, open_blank_tab, wait }

test "a blue river runs between green banks" with test_tabs {
  set_time_limit(2m)
  tab = open_blank_tab()
  tab.add_gpu()
  tab.resize(400, 300)
  tab.visit("/")
  wait(50ms)
  (water, meadow) =
    (tab.color_at(css(".plan"), 50.0, 150.0), tab.color_at(css(".plan"), 50.0, 250.0))
  expect water.b > water.r + 30 and meadow.g > meadow.b + 50
}
