import test_tabs { css, wait }
import ./testing/opening { open_river, open_save, open_undrawn }
import ./testing/playing { unfold }
import ./testing/pointing { plan }
import ./testing/reading { in_the_cut, yard }
import ./world { tried_twice, well_stocked }

with test_tabs

test "the page fits a phone" {
  set_time_limit(8m)
  tab = open_river()
  tab.resize(380, 740)
  unfold(tab)
  for part in [".controls", ".toolbar", ".legend", ".cut"] {
    box = tab.bounding_box(css(part))
    expect box.x + box.width <= 380.0 and box.y + box.height <= 740.0
  }

  expect tab.bounding_box(css(plan)).height > 330.0
}

test "on a phone the new controls fit, and no notice covers the layer's switch or its views" {
  set_time_limit(8m)
  (width, height) = each((380, 740), (360, 640), (600, 900), (640, 360), (900, 410))
  tab = open_undrawn()
  tab.resize(width, height)
  open_save(tab, tried_twice())
  unfold(tab)
  tab.click("Change")
  tab.click("Try this flood again")
  tab.click("Go back")
  wait(200ms)

  legend = tab.bounding_box(css(".legend"))
  expect tab.count(css(".toast")) == 1 and not tab.bounding_box(css(".toast")).overlaps(legend)
  expect tab.is_visible("Flood 1 waits for you")
  parts = tab.bounding_boxes(css(".legend, .aftermath, .toolbar, .zoom"))
  for k, box in parts {
    expect box.x + box.width <= F64(width) and not parts[..k].any(other => other.overlaps(box))
  }

  tab.click("Deepest digging")
  expect not tab.is_checked("Deepest digging")
  tab.click("Inspect flood 1")
  expect not tab.overflows_horizontally(css(".piers"))
  tab.click("Willow Island 40 m")
  expect tab.count(css("dialog[open]")) == 0 and in_the_cut(tab) == "Willow Island"
}

test "the toolbar fits with hundreds of boulders on the way" {
  set_time_limit(8m)
  tab = open_undrawn()
  open_save(tab, well_stocked())
  tab.click("Rock")
  for (width, height) in [(380, 740), (360, 640), (640, 360), (900, 410), (840, 700), (1280, 720)] {
    tab.resize(width, height)
    expect yard(tab) == "132 boulders, 180 on the way"
    expect not tab.overflows_horizontally(css(".yard"))
    parts = tab.bounding_boxes(css(".aftermath, .toolbar, .zoom"))
    for k, box in parts {
      expect box.x + box.width <= F64(width) and not parts[..k].any(other => other.overlaps(box))
    }
  }
}
