const style: [u8] = embed "../../style.css"

// The legend's colors from left to right, as style.css gives them.
pub fn legend_colors() -> List<u32> {
  rule = (style.cut_bytes(".bands \{").1 else panic("the legend has a style")).cut('}').0
  rule.split('#').list()[1..].map(text => {
    u32(text[..6].utf8_lossy().parse_digits(16) else panic("a color has six digits"))
  })
}

test "the legend's six colors stand for half a meter each, from 0.5 m to 3 m and beyond" {
  colors = legend_colors()
  expect colors.size == 6
  for centimeters in 50..700 {
    expect band_color(F32(centimeters) / 100) == srgb(colors[min(centimeters / 50 - 1, 5)])
  }
}
