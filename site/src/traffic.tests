import ./model/river { with_bridges }

fn after_a_minute(bridges: [Bridge], is_flooding: Bool) -> Set<Crossing> {
  var carts = first_carts(), crossed = Set<Crossing>()
  for _ in 0..600 {
    step(edit carts, 0.1, bridges, is_flooding)
    for cart in carts {
      if cart.to_bridge() < 0 { crossed.add(cart.site) }
    }
  }

  crossed
}

test "carts go onto open bridges only, and onto none in a flood" {
  bridges = with_bridges([:bend, :sands]).bridges
  expect after_a_minute(bridges, false) == Set.of([Crossing.bend, :sands])
  expect after_a_minute(bridges, true).is_empty()
}
