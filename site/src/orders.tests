import shading { vec2 }
import ./model/river { with_bridges }

test "a click sets a pier on the nearest bridge, and removes one only if it's right on it" {
  bridges = with_bridges([:island]).bridges
  expect aim_pier(vec2(100, 20.4), bridges) == :set_pier(:bend, 20)
  expect aim_pier(vec2(100, -50), bridges) == :set_pier(:bend, 13)
  expect aim_pier(vec2(241, 17.9), bridges) == :remove_pier(:island, 17)
  expect aim_pier(vec2(250, 17), bridges) == :set_pier(:island, 17)
  expect aim_pier(vec2(240, 26.4), bridges) == :set_pier(:island, 28)
}
