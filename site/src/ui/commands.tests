import test_tabs { css, wait }
import ../testing/opening { open_river, open_undrawn }
import ../testing/reading { forecast, in_the_cut }

with test_tabs

test "the keys pick tools, move along the river and bring a flood, and the game can start over" {
  set_time_limit(8m)
  tab = open_river()
  for key in ["2", "a", "d", "d", "f"] { tab.press(key) }
  wait(200ms)
  expect tab.attribute("Rock", "aria-pressed") == "true" and in_the_cut(tab) == "The Narrows"
  expect forecast(tab) == "Flood 1 is rising: 1.0 m"

  tab.press("l")
  tab.click("Start over")
  tab.click("Start a new game")
  wait(200ms)
  expect forecast(tab) == "Flood 1 in 30 s, to 3.2 m"
  tab.click("How to play")
  wait(2s)
  expect tab.is_visible("Keep seven bridges up through seven floods")
  expect tab.has_text(css("dialog"), "so whatever you did after that is lost.")
  expect tab.has_text(css("dialog"), "In a flood, a load takes five seconds to come")
  for words in ["Inspect the flood", "Try it again", "Change", "Try this flood again"] {
    expect tab.has_text(css("dialog"), words)
  }

  tab.click("Close")
  expect forecast(tab) == "Flood 1 in 30 s, to 3.2 m"
}

test "a held shortcut repeats" {
  set_time_limit(8m)
  tab = open_undrawn()
  tab.key_down("d")
  for _ in 0..2 { tab.key_repeat("d") }
  tab.key_up("d")
  expect in_the_cut(tab) == "Willow Island"
}

test "A and D stop at the valley's ends, V turns the layer back on, and F unpauses" {
  set_time_limit(8m)
  tab = open_river()
  tab.click("Pause")
  tab.press("a")
  expect in_the_cut(tab) == "Miller's Ford"
  for _ in 0..8 { tab.press("d") }
  expect in_the_cut(tab) == "Long Sands"

  tab.press("x")
  expect not tab.is_checked("Deepest digging")
  tab.press("v")
  expect tab.is_checked("Deepest digging")

  tab.press("f")
  wait(200ms)
  expect tab.attribute("Pause", "aria-pressed") == "false"
  expect forecast(tab).starts_with("Flood 1 is rising")
}
