// How each order is carried out.
part of world

fn carry_out(edit world: World, order: Order) -> Refusal? {
  match order {
    :set_pier(site, row) => return set_pier(edit world, site, row)
    :remove_pier(site, row) => world.state.river.remove_pier(site, row)
    :space_piers(site) => space_piers(edit world.state.river, site)
    :drop_rock(at) => return order_rock(edit world, at)
    :lift_rock(at) => if world.state.river.lift_rock(at) == 0 { return :nothing_there }
    // A river that's waiting floods at its next step, and just as it did before.
    :bring_flood => if world.waiting is none { bring_flood(edit world) }
    :hire_masons(are_hired) => world.state.masons.are_hired = are_hired
  }

  none
}

fn set_pier(edit world: World, site: Crossing, row: PierRow) -> Refusal? {
  claim (result is none)
    == (not old world.state.river.weather.is_flooding()
      and (old world.state.river).bridge(site).has_room_at(row))
  claim result is none or identical(world, old world)
  claim if result is none {
    not rules.adds_no_pier(old world.state.river.bridges, world.state.river.bridges)
  }

  claim every k, before in old world.state.river.bridges {
    every pier in before.piers { world.state.river.bridges[k].piers.has(pier) }
  }

  claim every k, after in world.state.river.bridges {
    every pier in after.piers {
      (old world.state.river.bridges)[k].piers.has(pier)
        or not bridge.is_undermined(pier, after.site, world.state.river.bed)
    }
  }

  if not world.state.river.set_pier(site, row) { return :no_room }
  world.commotion.splash(vec2(F32(site.column), F32(row)), 6)
  none
}

// Leaves a bridge with just its even piers. One that's already in such a place is kept as it is.
fn space_piers(edit river: River, site: Crossing) {
  claim identical(river.bed, old river.bed)
  claim every k, before in old river.bridges { k == Int(site) or river.bridges[k] == before }
  claim every pier in river.bridge(site).piers {
    (old river).bridge(site).piers.has(pier) or not bridge.is_undermined(pier, site, river.bed)
  }

  rows = bridge.even_rows(site)
  for pier in river.bridge(site).piers.filter(pier => not rows.has(pier.row)) {
    river.remove_pier(site, pier.row)
  }

  for row in rows { river.set_pier(site, row) }
}

// In a flood the load sets off, and at low water it's tipped at once.
fn order_rock(edit world: World, at: Vec2) -> Refusal? {
  if boulders_to_order(world) == 0 { return :no_rock }
  if not world.state.river.is_sound() { return :pier_falling }
  boulders = LoadSize(min(boulders_to_order(world), riprap.boulders_in_a_load))
  if world.state.river.weather.is_flooding() {
    if not riprap.has_room_at(at, world.state.river.bridges) { return :too_far }
    world.state.loads.push(Load { at, boulders })
  } else {
    if world.state.river.drop_rock(at, boulders: boulders) == 0 { return :too_far }
    world.commotion.splash_rock(at)
  }

  none
}

fn boulders_to_order(world: World) -> Int {
  world.state.river.bed.yard - haulage.boulders_in(world.state.loads)
}
