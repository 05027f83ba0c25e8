test "the place under the pointer stays under it, through a zoom and a drag" {
  var camera = Camera()
  camera.glide_to(place_of(:island))
  camera.step(10, 2)
  held = camera.place_under(vec2(0.7, 0.4))
  camera.follow(vec2(0.7, 0.4), vec2(-0.1, 0.05), 2)
  expect camera.height == 24 and (camera.place_under(vec2(0.6, 0.45)) - held).length() < 0.01
}

test "the picture never leaves the valley" (moves: List<(i8, i8, u8)>, width: u8) {
  var camera = Camera()
  camera.step(0, 0.3 + F32(width) / 10)
  for (x, y, zoom) in moves {
    camera.follow(vec2(0.5, 0.5), vec2(F32(x), F32(y)) / 10, F32(zoom) / 8)
    (first, last) = (camera.place_under(vec2(0, 0)), camera.place_under(vec2(1, 1)))
    expect first.x > -0.01 and last.x < 464.01 and first.y > -8.01 and last.y < 64.01
  }
}
