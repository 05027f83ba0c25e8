import test_tabs { becomes_true, wait }
import ../testing/opening { open_river }
import ../testing/pixels { color_in_plan, is_blue, redraw }

with test_tabs

test "the picture comes back after the GPU has been lost" {
  set_time_limit(8m)
  tab = open_river()
  tab.lose_gpu(missing_for: 3s)
  expect becomes_true(4s, () => tab.is_visible("This page needs WebGPU."))
  wait(4s)
  redraw(tab)
  expect is_blue(color_in_plan(tab, 25.0, 28.0)) and not tab.is_visible("This page needs WebGPU.")
}
