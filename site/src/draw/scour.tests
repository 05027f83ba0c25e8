import test_tabs { TestColor, css, wait }
import ../inspection { having_seen }
import ../model/grid
import ../model/river { push_sand }
import ../saves { sample }
import ../testing/opening { open_river, open_save, reload }
import ../testing/pixels { color_in_cut, color_in_plan, is_blue, redraw }
import ../testing/reading { yard }

const style: [u8] = embed "../../style.css"

// The legend's colors from left to right, as style.css gives them.
fn legend_colors(selector: Str = ".bands") -> List<u32> {
  rule = (style.cut_bytes("{selector} \{").1 else panic("the legend has a style")).cut('}').0
  rule.split('#').list()[1..].map(text => {
    u32(text[..6].utf8_lossy().parse_digits(16) else panic("a color has six digits"))
  })
}

test "the legend's six colors stand for half a meter each, from 0.5 m to 3 m and beyond" {
  colors = legend_colors()
  expect colors.size == 6
  for centimeters in 50..700 {
    expect band_color(F32(centimeters) / 100) == srgb(colors[min(centimeters / 50 - 1, 5)])
  }
}

test "a change is shown from 20 cm either way, in the colors of its legend" {
  (sign, colors) = each(
    (1, legend_colors(selector: ".bands.deeper")),
    (-1, legend_colors(selector: ".bands.less")),
  )
  expect colors.size == 4
  for millimeters in 0..4000 {
    meters = F32(sign * millimeters) / 1000
    expect (beyond_least_change(meters) > 0) == (millimeters >= 200)
    band = [500, 1000, 2000].count(limit => millimeters >= limit)
    expect millimeters < 200 or change_color(meters) == srgb(colors[band])
  }
}

test "after a flood the bed looks innocent, but the layer shows how deep it was dug"
    with test_tabs {
  set_time_limit(8m)
  tab = open_river()
  redraw(tab)
  expect is_blue(color_in_plan(tab, 45.0, 37.5))
  tab.click("Bring the flood")
  tab.click("Hurry")
  wait(17s)
  tab.click("Pause")
  redraw(tab)
  expect yard(tab) == "96 boulders"
  expect tab.has_text(
    css(".toast"),
    "Flood 1 has passed. 1 of 7 bridges stood. Unseen, the river dug to within ",
  )
  expect tab.has_text(css(".toast"), " cm of a footing at Miller's Ford.")
  dug = color_in_plan(tab, 45.0, 37.5)
  expect dug.r > dug.b + 60 and is_blue(color_in_plan(tab, 80.0, 36.0))

  // The flood has left dark stones along the top of the sand.
  along_the_bed =
    List.filled_by(60, k => color_in_cut(tab, 30.5 + F64(k) * 0.07, -0.7 - F64(k % 6) * 0.12))
  expect along_the_bed.count(color => color.r < 140 and (color.r - color.b).abs() < 35) >= 3

  hatching = color_in_cut(tab, 37.6, -1.0)
  expect hatching.r > hatching.b + 110

  tab.click("Deepest digging")
  redraw(tab)
  expect is_blue(color_in_plan(tab, 45.0, 37.5))
    and color_in_cut(tab, 37.6, -1.0).b > hatching.b + 20

  tab.click("Ledger")
  expect tab.texts(css(".floods tbody td")) == ["1", "3.2 m", "1", "0", "1"]

  // The layer outlasts a reload.
  reload(tab)
  redraw(tab)
  kept = color_in_plan(tab, 45.0, 37.5)
  expect [kept.r - dug.r, kept.g - dug.g, kept.b - dug.b].all(change => change.abs() < 20)
}

// Which of the legend's colors a pixel is most like, counting from 1.
fn band_of(color: TestColor, legend: [u32]) -> Int? {
  distances = legend.map(band => {
    (r, g, b) = (Int(band >> 16), Int((band >> 8) & 255), Int(band & 255))
    (r - color.r).pow(2) + (g - color.g).pow(2) + (b - color.b).pow(2)
  })

  (try distances.find(try distances.min())) + 1
}

test "ground that has been dug is drawn in the color that the legend gives for its depth"
    with test_tabs {
  set_time_limit(8m)
  patches = [(10, 400), (18, 600), (26, 1400), (34, 1700), (60, 2200), (68, 2700), (76, 3100)]
  var save = sample()
  for (x, millimeters) in patches {
    for cell in grid.cells_within(x - 3, 27, 6, 6) {
      push_sand(edit save.state.river, cell, :north, millimeters)
      push_sand(edit save.state.river, cell - grid.columns, :south, millimeters)
    }
  }

  tab = open_river()
  open_save(tab, saves.write(save))
  redraw(tab)
  expect tab.texts(css(".legend p")) == ["0.5 3 m"]
  shown = patches.map(((x, _)) => color_in_plan(tab, F64(x), 30.0))

  tab.click("Deepest digging")
  redraw(tab)
  bare = patches.map(((x, _)) => color_in_plan(tab, F64(x), 30.0))
  bands = List.filled_by(patches.size, k => if shown[k] == bare[k] {
    none
  } else {
    band_of(shown[k], legend_colors())
  })

  expect bands == [none, 1, 2, 3, 4, 5, 6]
}

test "the latest flood and the change are each drawn in the colors of their legend" with test_tabs {
  set_time_limit(8m)
  patches = [
    (8, 900, 1099), (15, 900, 1100), (22, 900, 701), (29, 900, 700), (36, 0, 700), (60, 1800, 400),
    (67, 100, 2700), (74, 3000, 0),
  ]
  digs = patches.flat_map(((x, earlier, latest)) => {
    grid.cells_within(x - 3, 27, 6, 6).map(cell => (cell, earlier, latest))
  })

  var save = sample()
  save.inspector = having_seen(save.state.river, digs)
  tab = open_river()
  open_save(tab, saves.write(save))

  // This river has never been dug, so "All floods" leaves it bare.
  redraw(tab)
  bare = patches.map(((x, _, _)) => color_in_plan(tab, F64(x), 30.0))
  changes = legend_colors(selector: ".bands.deeper") + legend_colors(selector: ".bands.less")
  for (name, legend, expected) in [
    ("Latest flood", legend_colors(), [2, 2, 1, 1, 1, 0, 5, 0]),
    ("Change", changes, [0, 1, 0, 5, 2, 7, 4, 8]),
  ] {
    tab.click(name)
    redraw(tab)
    for k, (x, _, _) in patches {
      shown = color_in_plan(tab, F64(x), 30.0)
      expect (if shown == bare[k] { 0 } else { band_of(shown, legend) }) == expected[k]
    }
  }
}
