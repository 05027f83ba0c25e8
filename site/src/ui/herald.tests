import test_tabs { BrowserTab, becomes_true, css, role, wait }
import ../testing/opening { open_river, open_save, open_undrawn }
import ../testing/playing { go_back_in, hurry_until, play_for, start_over_in }
import ../testing/reading { forecast, in_the_cut }
import ../testing/saved_games { about_to_pass }

with test_tabs

// Gives a paused game in which this flood has only just passed.
fn open_after(flood: Int) -> BrowserTab {
  tab = open_undrawn()
  open_save(tab, about_to_pass(flood))
  tab.click("Dismiss")
  play_for(tab, 200ms)
  tab
}

// The first sentence of each notice that's showing, the newest first.
fn headlines(tab: BrowserTab) -> List<Text> {
  tab.texts(css(".toast")).map(text => Text(text.cut('.').0))
}

test "the notices of a flood and of the score stay for their time, unless they're dismissed" {
  set_time_limit(8m)
  tab = open_after(7)
  wait(11s)
  expect headlines(tab) == ["That was the great flood", "Flood 7 has passed"]
  expect tab.texts(css(".toast button")) == ["×", "×"]
  wait(2s)
  expect headlines(tab) == ["That was the great flood"]
  if each(true, false) { tab.click("Dismiss") } else { wait(18s) }
  expect headlines(tab).is_empty()
}

test "going back takes away the notices of that flood, and no other" {
  set_time_limit(8m)
  tab = open_after(7)
  tab.click("Try this flood again")
  tab.click("Cancel")
  expect headlines(tab) == ["That was the great flood", "Flood 7 has passed"]

  tab.set_storage_full(true)
  go_back_in(tab)
  expect forecast(tab) == "Flood 7 waits for you"
  expect headlines(tab) == ["Your game couldn't be saved"]
}

test "the score stays when the flood after the great one is undone" {
  set_time_limit(8m)
  tab = open_after(7)
  tab.click("Bring the flood")
  hurry_until(tab, "Flood 9 in")
  expect headlines(tab).has("Flood 8 has passed")
  go_back_in(tab)
  expect headlines(tab) == ["That was the great flood"]
}

test "starting over takes away the notices of the old game's flood" {
  set_time_limit(8m)
  tab = open_after(7)
  expect headlines(tab).size == 2
  start_over_in(tab)
  wait(200ms)
  expect headlines(tab).is_empty()
}

test "on a phone, no notice covers the inspection, and the flood's goes when it's undone" {
  set_time_limit(8m)
  (width, height) = each((380, 740), (360, 640), (360, 520), (640, 360), (900, 410))
  flood = each(1, 7)
  tab = open_after(flood)
  tab.resize(width, height)
  tab.press("i")
  wait(200ms)
  expect tab.is_visible(css("h2", text: "Flood {flood}"))
  inspection = tab.bounding_box(css(".findings"))
  for notice in tab.bounding_boxes(css(".toast")) {
    expect notice.y >= 0.0 and notice.y + notice.height <= F64(height)
    expect not notice.overlaps(inspection)
  }

  tab.click("Close")
  expect headlines(tab).has("Flood {flood} has passed")
  tab.press("t")
  tab.click("Go back")
  wait(200ms)
  expect forecast(tab) == "Flood {flood} waits for you" and headlines(tab).is_empty()
}

test "on a phone, the first flood's notice leaves the buttons that inspect it and undo it in reach" {
  set_time_limit(8m)
  (width, height) = each((360, 640), (640, 360))
  tab = open_after(1)
  tab.resize(width, height)
  for button in ["Inspect flood 1", "Close", "Try this flood again"] { tab.click(button) }
  expect headlines(tab) == ["Flood 1 has passed"]
  tab.click("Go back")
  wait(200ms)
  expect headlines(tab).is_empty()
}

// Gives these bridges even piers and no rock, and hurries a flood down on them.
fn flood_bare(tab: BrowserTab, sites: [Crossing]) {
  for site in sites {
    tab.click(role(:tab, site.title))
    tab.click("Space piers evenly")
  }

  tab.click("Bring the flood")
  tab.click("Hurry")
}

test "a pier that falls while another's notice is showing is announced next" {
  set_time_limit(8m)
  tab = open_river()
  flood_bare(tab, [:bend, :narrows])
  expect becomes_true(10s, () => tab.is_visible("A pier has fallen at Heron Bend."))
  expect becomes_true(4s, () => tab.count(css(".marker.struck")) == 2)
  expect tab.is_visible("A pier has fallen at Heron Bend.")
  expect becomes_true(4s, () => tab.is_visible("A pier has fallen at The Narrows."))
}

test "just the bridges that lose a pier are named, in one notice at a time" {
  set_time_limit(8m)
  tab = open_river()
  flood_bare(tab, Crossing.all)
  var notices = ""
  for _ in 0..28 {
    wait(500ms)
    showing = tab.texts(css(".toast"))
    expect showing.size <= 1
    notices.add(showing.join(""))
  }

  expect tab.count(css(".marker.struck")) >= 2
  for site in Crossing.all {
    is_struck = tab.texts(css(".marker.struck")).has("{Int(site) + 1}")
    expect notices.contains(site.title) == is_struck
  }
}

test "a fall's “Look” takes its notice away, and goes to its bridge" {
  set_time_limit(10m)
  tab = open_river()
  tab.click("Hurry")
  expect becomes_true(20s, () => tab.is_visible("A pier has fallen at Heron Bend."))
  tab.click("Look")
  wait(200ms)
  expect not tab.is_visible("A pier has fallen at Heron Bend.") and in_the_cut(tab) == "Heron Bend"
}
