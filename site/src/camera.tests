test "the place under the pointer stays under it, through a zoom and a drag" {
  var camera = Camera()
  camera.glide_to(place_of(:island))
  camera.step(10, 2)
  held = camera.place_under(vec2(0.7, 0.4))
  camera.follow(vec2(0.7, 0.4), vec2(-0.1, 0.05), 2)
  expect camera.height == 24 and (camera.place_under(vec2(0.6, 0.45)) - held).length() < 0.01
}

test "the picture never leaves the valley" (moves: List<(i8, i8, u8)>, width: u8) {
  var camera = Camera()
  camera.step(0, 0.3 + F32(width) / 10)
  for (x, y, zoom) in moves {
    camera.follow(vec2(0.5, 0.5), vec2(F32(x), F32(y)) / 10, F32(zoom) / 8)
    (first, last) = (camera.place_under(vec2(0, 0)), camera.place_under(vec2(1, 1)))
    expect first.x > -0.01 and last.x < 464.01 and first.y > -8.01 and last.y < 64.01
  }
}

// A camera of any shape, after any drags and zooms.
fn moved_about(moves: [(i8, i8, u8)], width: u8) -> Camera {
  var camera = Camera()
  camera.step(0, 0.3 + F32(width) / 30)
  for (x, y, zoom) in moves {
    camera.follow(vec2(0.5, 0.5), vec2(F32(x), F32(y)) / 100, 0.5 + F32(zoom) / 128)
  }

  camera
}

test "a bridge that's in the picture stays there, however the buttons zoom" (
  moves: List<(i8, i8, u8)>,
  width: u8,
  presses: List<Bool>,
) {
  start = moved_about(moves, width)
  for site in Crossing.all.filter(site => start.shows(site)) {
    var camera = copy start
    for is_in in presses {
      camera.zoom_keeping(site, if is_in { 2 } else { 0.5 })
      camera.step(1, camera.aspect)
      (first, last) = (camera.place_under(vec2(0, 0)), camera.place_under(vec2(1, 1)))
      expect first.x < F32(site.column) < last.x
      expect first.y < F32(site.south) and F32(site.north) < last.y
    }
  }
}

// Whether a bridge is between the picture's left and right edges.
fn is_abreast(camera: Camera, site: Crossing) -> Bool {
  camera.place_under(vec2(0, 0)).x <= F32(site.column) <= camera.place_under(vec2(1, 1)).x
}

// Turns the wheel a notch in, over the middle of a bridge, and gives the one that's then chosen.
fn notch_over(edit camera: Camera, site: Crossing, chosen: Crossing) -> Crossing {
  point = (place_of(site) - camera.view().top_left) / camera.view().size
  camera.follow(point, Vec2.zero(), 1.35)
  camera.crossing_zoomed_on(chosen, point, 0)
}

test "the wheel over the chosen bridge keeps it, in a picture of any shape" (width: u8) {
  site = each(Crossing.all)
  var camera = Camera()
  camera.glide_to(place_of(site))
  camera.step(10, 0.3 + F32(width) / 30)
  for _ in 0..5 {
    expect notch_over(edit camera, site, site) == site and is_abreast(camera, site)
  }
}

test "at 1366 by 657, the wheel chooses Miller's Ford or Heron Bend, whichever it's over" {
  site = each(Crossing.ford, Crossing.bend)
  var camera = Camera()
  camera.step(0, 3.9)
  expect notch_over(edit camera, site, :ford) == site
}

test "a drag down the valley and back never turns the cut backward, and ends at the last bridge" (
  moves: List<(i8, i8, u8)>,
  width: u8,
) {
  var camera = moved_about(moves, width), site = crossing.nearest(camera.center.x)
  for (way, end) in [(1, Crossing.sands), (-1, Crossing.ford)] {
    slide = F32(-way) * 4 / camera.view().size.x
    for _ in 0..120 {
      camera.follow(vec2(0.5, 0.5), vec2(slide, 0), 1)
      next = camera.crossing_dragged_to(site, slide)
      expect (Int(next) - Int(site)) * way >= 0
      expect is_abreast(camera, next) or not Crossing.all.any(other => is_abreast(camera, other))
      site = next
    }

    expect site == end
  }
}
