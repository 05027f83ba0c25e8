import test_tabs { BrowserTab, wait }
import ../testing/opening { open_river }
import ../testing/pixels { color_in_plan, redraw }
import ../testing/playing { play_for, press_label }

with test_tabs

// What shows on a ring around a place, in the middle of each quarter, clockwise from the top. A "+"
// is bright, a "-" is dark, and a "." is neither.
fn ring_at(tab: BrowserTab, x: F64, y: F64) -> Text {
  [(1.84, -1.84), (1.84, 1.84), (-1.84, 1.84), (-1.84, -1.84)]
    .map(((across, down)) => {
      color = color_in_plan(tab, x + across, y + down)
      if color.r > 235 and color.b < 110 {
        Text("+")
      } else if color.r < 30 and color.b < 55 {
        "-"
      } else {
        "."
      }
    })
    .join("")
}

test "a ring marks each load's place and runs out with its time, and the splash comes as it lands" {
  set_time_limit(8m)
  tab = open_river()
  tab.click("Pause")
  press_label(tab, :ford, 1)
  tab.click("Bring the flood")
  wait(200ms)
  tab.click("Pause")
  press_label(tab, :ford, 3)
  redraw(tab)
  expect ring_at(tab, 45.5, 36.0) == "++++" and ring_at(tab, 45.5, 22.0) == "...."

  // A later load in the same place doesn't hide the time of the first.
  play_for(tab, 1300ms)
  for k in [2, 3] { press_label(tab, :ford, k) }
  redraw(tab)
  expect ring_at(tab, 45.5, 36.0) == "-+++" and ring_at(tab, 45.5, 29.0) == "++++"
  play_for(tab, 2500ms)
  redraw(tab)
  expect ring_at(tab, 45.5, 36.0) == "---+" and ring_at(tab, 45.5, 29.0) == "--++"

  play_for(tab, 2400ms)
  redraw(tab)
  expect ring_at(tab, 45.5, 29.0) == "----"
  calm = color_in_plan(tab, 43.5, 29.0)
  play_for(tab, 400ms)
  redraw(tab)
  expect ring_at(tab, 45.5, 29.0) == "...." and ring_at(tab, 45.5, 36.0) == "...."
  expect color_in_plan(tab, 43.5, 29.0).b > calm.b + 50
}
