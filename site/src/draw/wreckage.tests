import test_tabs { BrowserTab, becomes_true, css, wait }
import ../model/crossing { Crossing }
import ../model/grid
import ../model/river { push_sand }
import ../saves { sample }
import ../testing/opening { open_river, open_save }
import ../testing/pixels { color_in_plan, count_down, is_brown, is_pale_stone, redraw }
import ../testing/pointing { click_at }

with test_tabs

test "an undermined pier falls, takes its deck with it, and is announced" {
  set_time_limit(8m)
  tab = open_river()
  click_at(tab, :valley(112.0, 18.0))
  click_at(tab, :valley(112.0, 26.0))
  redraw(tab)
  expect not is_brown(color_in_plan(tab, 112.0, 31.0)) and tab.count(css(".marker.open")) == 2
  tab.click("Bring the flood")
  tab.click("Hurry")
  expect becomes_true(10s, () => tab.count(css(".spare.close")) == 1)
  expect tab.count(css(".marker.close")) == 1
  expect becomes_true(10s, () => tab.is_visible("A pier has fallen at Heron Bend."))
  expect tab.texts(css(".state")) == ["Closed: a gap is too long to span"]

  expect tab.count(css(".marker.struck")) == 1

  tab.click("Hurry")
  wait(1500ms)
  redraw(tab)
  expect [120.0, 122.0, 124.0, 126.0].sum(x => count_down(tab, x, 20.0, 50, plank => plank.r < 100))
    == 0
  (water, wreck) = (color_in_plan(tab, 112.0, 31.0), color_in_plan(tab, 110.8, 26.0))
  expect wreck.r - wreck.b < 35 < water.r - water.b and tab.count(css(".marker.open")) == 1
}

// How many places are dark brown, and how many pale, in the water just downstream of a pier.
fn pieces_below(tab: BrowserTab, column: Int, row: Int) -> (Int, Int) {
  colors = List.filled_by(5 * 30, k => {
    color_in_plan(tab, F64(column + 3 + k / 30), F64(row) - 6.0 + F64(k % 30) * 0.3)
  })

  (colors.count(color => is_brown(color) and color.r < 130), colors.count(is_pale_stone))
}

test "a timber deck falls as brown planks, and stone arches as pale blocks" {
  set_time_limit(8m)
  site = each(Crossing.ford, Crossing.bend)
  var save = sample(sites: [site])
  row = save.state.river.bridge(site).piers[1].row
  push_sand(edit save.state.river, grid.cell_at(site.column - 3, row), :upstream, 2600)
  tab = open_river()
  open_save(tab, saves.write(save))
  redraw(tab)
  (planks, blocks) = pieces_below(tab, site.column, row)
  expect planks == 0

  tab.click("Pause")
  wait(1200ms)
  tab.click("Pause")
  redraw(tab)
  (more_planks, more_blocks) = pieces_below(tab, site.column, row)
  expect if site.deck == :timber {
    more_planks >= 3
  } else {
    more_planks == 0 and more_blocks >= blocks + 10
  }
}
