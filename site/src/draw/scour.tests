const style: [u8] = embed "../../style.css"

// The legend's colors from left to right, as style.css gives them.
pub fn legend_colors(selector: Str = ".bands") -> List<u32> {
  rule = (style.cut_bytes("{selector} \{").1 else panic("the legend has a style")).cut('}').0
  rule.split('#').list()[1..].map(text => {
    u32(text[..6].utf8_lossy().parse_digits(16) else panic("a color has six digits"))
  })
}

test "the legend's six colors stand for half a meter each, from 0.5 m to 3 m and beyond" {
  colors = legend_colors()
  expect colors.size == 6
  for centimeters in 50..700 {
    expect band_color(F32(centimeters) / 100) == srgb(colors[min(centimeters / 50 - 1, 5)])
  }
}

test "a change is shown from 20 cm either way, in the colors of its legend" {
  (sign, colors) = each(
    (1, legend_colors(selector: ".bands.deeper")),
    (-1, legend_colors(selector: ".bands.less")),
  )
  expect colors.size == 4
  for millimeters in 0..4000 {
    meters = F32(sign * millimeters) / 1000
    expect (beyond_least_change(meters) > 0) == (millimeters >= 200)
    band = [500, 1000, 2000].count(limit => millimeters >= limit)
    expect millimeters < 200 or change_color(meters) == srgb(colors[band])
  }
}
