// Loads of rock, from the order to the landing, as the page shows them.
import shading { vec2 }
import test_tabs { BrowserTab, css, wait }
import ../model/crossing { Crossing }
import ../saves { sample }
import ../testing/opening { open_river, open_save, open_undrawn }
import ../testing/playing {
  hurry_until, open_in_flood, pause_as_the_flood_begins, play_for, press_label,
}
import ../testing/pointing { click_at }
import ../testing/reading { inspection_lines, ledger_rows, yard }

with test_tabs

fn boulders_in_the_river(tab: BrowserTab) -> Int? {
  ledger_rows(tab, "grains")[2].cut_last(' ').1?.to_int()
}

test "at low water, rock is tipped at once" {
  set_time_limit(8m)
  tab = open_undrawn()
  tab.click("Pause")
  press_label(tab, :ford, 3)
  expect yard(tab) == "60 boulders" and boulders_in_the_river(tab) == 12
  tab.click("Rock")
  expect tab.has_text(css(".hint"), "In a flood they take 5 s to come.")
}

test "a load that's ordered at 10 s lands at 15 s, in time to save Crooked Mile" {
  set_time_limit(10m)
  tab = open_in_flood(10s)
  press_label(tab, :crooked, 2)
  expect yard(tab) == "60 boulders, 12 on the way"
  play_for(tab, 4900ms)
  expect yard(tab) == "60 boulders, 12 on the way" and boulders_in_the_river(tab) == 0
  play_for(tab, 200ms)
  expect yard(tab) == "60 boulders" and boulders_in_the_river(tab) == 12

  hurry_until(tab, "Flood 2 in")
  [spare] = inspection_lines(tab).filter_map(line => {
    line.strip_prefix("Crooked Mile 38 m ")?.strip_suffix(" cm")?.to_int()
  }) else panic("the pier should stand")

  expect 115 <= spare <= 130
  expect ledger_rows(tab, "floods") == ["1 3.2 m 5 2 1"] and yard(tab) == "84 boulders"
}

test "a load that's ordered at 12 s is too late for Heron Bend, and lands where its pier stood" {
  set_time_limit(10m)
  tab = open_in_flood(12s)
  press_label(tab, :bend, 2)
  play_for(tab, 3600ms)
  expect tab.count(css(".spare")) == 2
  play_for(tab, 200ms)
  expect tab.count(css(".spare")) == 1
  play_for(tab, 1100ms)
  expect boulders_in_the_river(tab) == 0
  play_for(tab, 100ms)
  expect boulders_in_the_river(tab) == 12

  hurry_until(tab, "Flood 2 in")
  expect ledger_rows(tab, "floods") == ["1 3.2 m 4 3 1"]
  expect yard(tab) == "84 boulders" and boulders_in_the_river(tab) == 12
}

test "three loads that are ordered a second apart land a second apart, and save every bridge" {
  set_time_limit(10m)
  tab = open_in_flood(6s)
  for (site, k) in [(Crossing.bend, 2), (Crossing.narrows, 1), (Crossing.crooked, 2)] {
    play_for(tab, 1s)
    press_label(tab, site, k)
  }

  expect yard(tab) == "36 boulders, 36 on the way"
  play_for(tab, 2s)
  for landed in [0, 12, 24] {
    play_for(tab, 900ms)
    expect boulders_in_the_river(tab) == landed
    play_for(tab, 100ms)
    expect boulders_in_the_river(tab) == landed + 12
  }

  hurry_until(tab, "Flood 2 in")
  expect ledger_rows(tab, "floods") == ["1 3.2 m 7 0 1"] and yard(tab) == "60 boulders"
}

test "loads come by the river's time, so they wait while it's paused, and can be hurried" {
  set_time_limit(10m)
  tab = open_in_flood(2s)
  for _ in 0..6 { press_label(tab, :ford, 2) }
  expect yard(tab) == "0 boulders, 72 on the way"
    and not tab.has_text(css("main"), "The yard is empty.")
  press_label(tab, :ford, 2)
  expect tab.is_visible("The yard is empty. The quarry sends more after each flood.")

  wait(1m)
  expect yard(tab) == "0 boulders, 72 on the way" and boulders_in_the_river(tab) == 0
  tab.click("Hurry")
  wait(1600ms)
  expect yard(tab) == "0 boulders, 72 on the way"
  wait(100ms)
  expect yard(tab) == "0 boulders" and boulders_in_the_river(tab) == 72
}

test "the last load is all the boulders that are left" {
  set_time_limit(10m)

  // Boulders settle in pairs, so the tools alone can't leave an odd number.
  var save = sample()
  for _ in 0..67 { save.state.river.drop_rock(vec2(80, 33), boulders: 1) }
  tab = open_undrawn()
  open_save(tab, saves.write(save))
  pause_as_the_flood_begins(tab)
  play_for(tab, 2s)
  expect yard(tab) == "5 boulders"

  press_label(tab, :ford, 2)
  play_for(tab, 4900ms)
  expect yard(tab) == "0 boulders, 5 on the way" and boulders_in_the_river(tab) == 67
  play_for(tab, 100ms)
  expect yard(tab) == "0 boulders" and boulders_in_the_river(tab) == 72
}

test "in a flood, a click or a key orders a load too, but one that's too far is refused at once" {
  set_time_limit(10m)
  pause_as_the_flood_begins(open_undrawn())

  // The picture takes clicks only if there's a GPU, so the game goes on in a tab that has one.
  tab = open_river()
  play_for(tab, 2s)
  tab.click("Rock")
  tab.click("Widest view")
  click_at(tab, :picture(500.0, 2.0))
  expect tab.is_visible("That's too far from the river.") and yard(tab) == "72 boulders"

  click_at(tab, :picture(500.0, 200.0))
  expect yard(tab) == "60 boulders, 12 on the way"
  for _ in 0..2 { tab.press_in(css(".plan"), "enter") }
  play_for(tab, 4900ms)
  expect yard(tab) == "48 boulders, 24 on the way" and boulders_in_the_river(tab) == 0
  play_for(tab, 100ms)
  expect yard(tab) == "48 boulders" and boulders_in_the_river(tab) == 24
}
