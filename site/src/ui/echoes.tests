import test_tabs { BrowserTab, css, wait }
import ../testing/opening { open_river, open_save }
import ../testing/playing { go_back_in, hurry_until }
import ../testing/pointing { click_at }
import ../testing/reading { ledger_rows, yard }
import ../testing/saved_games { tried_twice }

with test_tabs

test "a double click on “Start a new game” leaves the masons hired" {
  set_time_limit(15m)
  tab = open_river()
  for button in ["Ledger", "Start over"] { tab.click(button) }
  tab.double_click("Start a new game")
  wait(200ms)
  expect tab.is_checked("Masons build for you")
  hurry_until(tab, "Flood 2 in")
  expect ledger_rows(tab, "floods") == ["1 3.2 m 4 3 1"]
}

test "a double click on “Go back” only goes back, and a click a second later uses the tool" {
  set_time_limit(15m)
  tab = open_river()
  tab.resize(1280, 720, pixel_ratio: 0.5)
  hurry_until(tab, "Flood 2 in")
  tab.click("Try this flood again")
  tab.double_click("Go back")
  wait(200ms)
  expect tab.is_checked("Masons build for you") and yard(tab) == "72 boulders"
  hurry_until(tab, "Flood 2 in")
  expect ledger_rows(tab, "floods") == ["1 3.2 m 4 3 2"]

  go_back_in(tab)
  wait(800ms)
  click_at(tab, :cut(:ford, 28.0))
  expect tab.count(css(".spare")) == 2
}

test "a click or a tap in the very same place, a second after a dialog has closed, uses the tool" {
  set_time_limit(8m)
  tab = open_river()
  for button in ["Pause", "Ledger", "Start over"] { tab.click(button) }
  ((x, y), is_finger) = (aim_at(tab, "Start a new game"), each(false, true))
  for is_hired in [true, false] {
    click_at(tab, :window(x, y), is_finger: is_finger)
    wait(800ms)
    expect tab.is_checked("Masons build for you") == is_hired
  }
}

// Each is the buttons that lead to a control, and then that control, which comes or goes when it's
// pressed. "Outside" is a place beside the dialog.
const ways: List<List<Text>> = [
  ["Dismiss"],
  ["Ledger"],
  ["Ledger", "Start over"],
  ["How to play", "Close"],
  ["Ledger", "Close"],
  ["Ledger", "Start over", "Cancel"],
  ["Inspect flood 1", "Close"],
  ["Inspect flood 1", "Outside"],
  ["Inspect flood 1", "Willow Island 8 m"],
  ["Try this flood again", "Cancel"],
  ["Try this flood again", "Go back"],
  ["Ledger", "Start over", "Start a new game"],
]

test "two quick presses do just what one does, on all that closes or opens a dialog or a notice" {
  set_time_limit(20m)
  (width, height, is_finger) = each((1000, 660, false), (390, 664, true))
  tab = open_river(has_touch: is_finger)
  tab.resize(width, height, pixel_ratio: 0.5)
  tab.set_frame_rate(5)
  open_save(tab, tried_twice())
  for way in ways {
    while tab.count(css("dialog[open]")) > 0 { tab.press("escape") }
    for button in way[..way.size - 1] { tab.click(button) }
    (x, y) = aim_at(tab, way[way.size - 1])
    wait(600ms)
    before = tab.screen()
    click_at(tab, :window(x, y), is_finger: is_finger)
    wait(200ms)
    after_one = tab.screen()

    // A second press is seldom in the very same place.
    click_at(tab, :window(x + (if is_finger { 15.0 } else { 2.0 }), y), is_finger: is_finger)
    wait(200ms)
    expect after_one != before and (way, tab.screen()) == (way, after_one)
  }
}

fn aim_at(tab: BrowserTab, control: Str) -> (F64, F64) {
  if control == "Outside" { return (4.0, 300.0) }
  tab.hover(control)
  box = tab.bounding_box(control)
  (box.x + box.width / 2.0, box.y + box.height / 2.0)
}
