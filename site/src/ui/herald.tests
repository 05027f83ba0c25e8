import test_tabs { BrowserTab, css, wait }
import ../testing/opening { open_save, open_undrawn }
import ../testing/playing { go_back_in, hurry_until, play_for, start_over }
import ../testing/reading { forecast }
import ../world { about_to_pass }

with test_tabs

// Gives a paused game in which this flood has only just passed.
fn open_after(flood: Int) -> BrowserTab {
  tab = open_undrawn()
  open_save(tab, about_to_pass(flood))
  tab.click("Dismiss")
  play_for(tab, 200ms)
  tab
}

// The first sentence of each notice that's showing, the newest first.
fn headlines(tab: BrowserTab) -> List<Text> {
  tab.texts(css(".toast")).map(text => Text(text.cut('.').0))
}

test "the notices of a flood and of the score stay for their time, unless they're dismissed" {
  set_time_limit(8m)
  tab = open_after(7)
  wait(11s)
  expect headlines(tab) == ["That was the great flood", "Flood 7 has passed"]
  expect tab.texts(css(".toast button")) == ["×", "×"]
  wait(2s)
  expect headlines(tab) == ["That was the great flood"]
  if each(true, false) { tab.click("Dismiss") } else { wait(18s) }
  expect headlines(tab).is_empty()
}

test "going back takes away the notices of that flood, and no other" {
  set_time_limit(8m)
  tab = open_after(7)
  tab.click("Try this flood again")
  tab.click("Cancel")
  expect headlines(tab) == ["That was the great flood", "Flood 7 has passed"]

  tab.set_storage_full(true)
  go_back_in(tab)
  expect forecast(tab) == "Flood 7 waits for you"
  expect headlines(tab) == ["Your game couldn't be saved"]
}

test "the score stays when the flood after the great one is undone" {
  set_time_limit(8m)
  tab = open_after(7)
  tab.click("Bring the flood")
  hurry_until(tab, "Flood 9 in")
  expect headlines(tab).has("Flood 8 has passed")
  go_back_in(tab)
  expect headlines(tab) == ["That was the great flood"]
}

test "starting over takes away the notices of the old game's flood" {
  set_time_limit(8m)
  tab = open_after(7)
  expect headlines(tab).size == 2
  start_over(tab)
  wait(200ms)
  expect headlines(tab).is_empty()
}

test "on a phone, no notice covers the inspection, and the flood's goes when it's undone" {
  set_time_limit(8m)
  (width, height) = each((380, 740), (360, 640), (360, 520), (640, 360), (900, 410))
  flood = each(1, 7)
  tab = open_after(flood)
  tab.resize(width, height)
  tab.press("i")
  wait(200ms)
  expect tab.is_visible(css("h2", text: "Flood {flood}"))
  inspection = tab.bounding_box(css(".findings"))
  for notice in tab.bounding_boxes(css(".toast")) {
    expect notice.y >= 0.0 and notice.y + notice.height <= F64(height)
    expect not notice.overlaps(inspection)
  }

  tab.click("Close")
  expect headlines(tab).has("Flood {flood} has passed")
  tab.press("t")
  tab.click("Go back")
  wait(200ms)
  expect forecast(tab) == "Flood {flood} waits for you" and headlines(tab).is_empty()
}

test "on a phone, the first flood's notice leaves the buttons that inspect it and undo it in reach" {
  set_time_limit(8m)
  (width, height) = each((360, 640), (640, 360))
  tab = open_after(1)
  tab.resize(width, height)
  for button in ["Inspect flood 1", "Close", "Try this flood again"] { tab.click(button) }
  expect headlines(tab) == ["Flood 1 has passed"]
  tab.click("Go back")
  wait(200ms)
  expect headlines(tab).is_empty()
}
