// All that the page can do to the river, or ask of it. This module runs as Wasm, which is several
// times as fast as JavaScript here. A World stays inside it, and the page gets plain copies.
import shading { Vec2, vec2 }
import ./brink { Brink, Onset }
import ./commotion { Commotion }
import ./haulage { Load }
import ./inspection { Inspector, LayerView }
import ./logbook { Entry, News }
import ./model/bed { Grain }
import ./model/bridge { PierRow }
import ./model/crossing { Crossing }
import ./model/grid { Cell }
import ./model/riprap { LoadSize }
import ./model/river { River, step_seconds }
import ./model/rules
import ./orders { Order, Refusal }
import ./profile { Sounding }
import ./saves { Save }
import ./scenery { Scenery }
import ./state { State }
import ./survey { Survey }
import ./texels
import ./traffic { Cart }

part world/obeying, world/tries, world/promises, world/comparisons

// `brink` is from just before a flood last began. While the player has gone back to it, `waiting`
// says how the next step is to begin that flood again.
pub unique type World {
  state: State,
  inspector: Inspector = Inspector(),
  brink: Brink? = none,
  waiting: Onset? = none,
  commotion: Commotion = Commotion {},
  carts: List<Cart> = traffic.first_carts(),
}
  claim @state.is_consistent()
  claim if @waiting is some(onset) { onset.suits(@state.river.weather) }

// The first bridge is already built, as an example.
export fn new() -> World {
  claim result.state.river.bed.yard == 72 and is_truly_watched(result)
  claim every cell: Cell {
    result.state.river.bed.deepest[cell] == result.state.river.bed.level(cell)
  }

  var world = World { state: State { river: River() } }
  space_piers(edit world.state.river, :ford)
  world
}

// `entries` are the ledger's rows, which the page keeps.
export fn save_of(world: World, entries: [Entry]) -> List<u8> {
  claim reopen(result) is some((reopened, rows))
    and is_same_game(reopened, world)
    and identical(rows[..], entries)

  saves.write(Save {
    state: world.state,
    entries,
    inspector: world.inspector,
    brink: world.brink,
    waiting: world.waiting,
  })
}

// Gives none if the save can't be read. The carts begin afresh, and there are no wrecks.
export fn reopen(saved: [u8]) -> (World, List<Entry>)? {
  Save { state, entries, inspector, brink, waiting } = try saves.read(saved)
  (World { state, inspector, brink, waiting }, entries)
}

export fn step(edit world: World) -> List<News> {
  spec washed = washed_in(old world)

  claim river.works_the_bed_by_the_rules(old world.state.river, washed)
  claim washed.bed.yard - old world.state.river.bed.yard
    == 24 * (world.state.river.weather.floods_past - old world.state.river.weather.floods_past)

  // After the flow, nothing changes the bed but the loads that are due. The others come a step
  // nearer.
  claim haulage.lands_only(haulage.due_of(old world.state.loads), washed, world.state.river)
  claim identical(world.state.loads[..], haulage.a_step_on(old world.state.loads))
  claim identical(world.state.river.water, washed.water)
  claim world.state.river.erosion.strengths == washed.erosion.strengths
  claim rules.leaves_new_rock_bare(
    old world.state.river.bed,
    world.state.river.bed,
    world.state.river.erosion,
  )
  claim if haulage.due_of(old world.state.loads).is_empty() {
    identical(world.state.river.bed, washed.bed)
      and identical(world.state.river.erosion, washed.erosion)
  }

  // Only undermining takes a pier away, and the page is told of each fall once.
  claim rules.keeps_just_the_sound(
    old world.state.river.bridges,
    world.state.river.bridges,
    washed.bed,
  )
  claim not rules.has_undermined_pier(world.state.river.bridges, world.state.river.bed)
  claim result.filter(news => news is :fell(_))
    == river.falls(old world.state.river.bridges, washed.bed).map(fall => News.fell(fall.site))

  // Each flood gets one row of the ledger as it passes, and by then every fall is in just one row.
  claim result.count(news => news is :flood_passed(_))
    == world.state.river.weather.floods_past - old world.state.river.weather.floods_past
  claim logbook.entered_losses(result) + world.state.book.piers_lost
    == old world.state.book.piers_lost + river.falls(old world.state.river.bridges, washed.bed).size
  claim world.state.river.weather.floods_past == old world.state.river.weather.floods_past
    or world.state.book.piers_lost == 0

  // The masons build only at low water, and only while they're hired.
  claim if world.state.river.weather.is_flooding() or not old world.state.masons.are_hired {
    rules.adds_no_pier(old world.state.river.bridges, world.state.river.bridges)
  }

  // Whenever a pier is due there, they set one, unless every bridge is open.
  claim if (old world.state.masons).is_due() and not world.state.river.weather.is_flooding() {
    world.state.river.bridges.all(standing => standing.is_open())
      or not rules.adds_no_pier(old world.state.river.bridges, world.state.river.bridges)
  }

  // A river that was waiting floods at once.
  claim world.waiting is none
    and (old world.waiting is none or world.state.river.weather.is_flooding())
  claim keeps_the_brink(old world, world, old world.waiting else :due)

  // A try begins from the brink, and takes in the bed after every step, down to the one with which
  // it passes. It's then the one that's inspected.
  claim if is_truly_watched(old world) { is_truly_watched(world) }
  claim if is_truly_watched(old world) and old world.inspector.under_way is some(was) {
    world.inspector.newest() is some(trial)
      and trial.follows(was, washed.bed)
      and trial.is_true_of(old world.state.river.bridges, washed.bed)
  }

  claim if old world.state.river.weather.clock < 0 <= world.state.river.weather.clock {
    world.inspector.newest() is some(trial)
      and trial.bridges == old world.state.river.bridges
      and every cell: Cell {
        trial.deepest[cell] == min(old world.state.river.bed.level(cell), washed.bed.level(cell))
      }
  }

  claim if world.state.river.weather.is_flooding() or old world.inspector.under_way is none {
    identical(world.inspector.latest, old world.inspector.latest)
  }

  ready_for_a_flood(edit world)
  spec (ready, watched) = (world.state.river, world.inspector.under_way)
  collapses = world.state.river.step()
  prove identical(world.state.river, washed)
  told = world.state.book.watch(world.state.river, collapses, world.inspector.try_number())
  world.inspector.watch(world.state.river)
  prove if is_truly_watched(old world) and watched is some(was) {
    world.inspector.newest() is some(trial)
      and trial.follows(was, world.state.river.bed)
      and trial.is_true_of(ready.bridges, world.state.river.bed)
      and trial.is_true_of(world.state.river.bridges, world.state.river.bed)
  } by {
    if watched is some(was) and world.inspector.newest() is some(trial) {
      inspection.stays_true(was, trial, ready, world.state.river)
    }
  }

  if world.state.masons.step(world.state.river) is some(:set_pier(site, row)) {
    _ = set_pier(edit world, site, row)
  }

  prove identical(world.state.river.bed, washed.bed)
  prove not rules.has_undermined_pier(world.state.river.bridges, world.state.river.bed)

  // Every undermined pier has fallen by now, so no load can save one.
  due = haulage.advance(edit world.state.loads)
  haulage.land(due, edit world.state.river)
  world.commotion.step(step_seconds, collapses, due)
  traffic.step(
    edit world.carts,
    step_seconds,
    world.state.river.bridges,
    world.state.river.weather.is_flooding(),
  )
  told
}

// Carries out the player's order, or says why it can't be. Moving a pier takes over from the
// masons.
export fn obey(edit world: World, order: Order) -> Refusal? {
  spec was = old world.state.river

  claim result is none or identical(world, old world)

  // An order moves no sand or stone, and makes no rock. Lifting a boulder can bare a lower bed than
  // the record has, which is the only way that an order changes that.
  claim rules.moves_only_the_players_rock(was.bed, world.state.river.bed)
  claim rules.records_the_digging(was.bed, world.state.river.bed)
  claim order is :lift_rock(_) or world.state.river.bed.deepest == was.bed.deepest
  claim order is :lift_rock(_) or rules.takes_no_rock(was.bed, world.state.river.bed)
  claim order is :drop_rock(_) or rules.takes_no_rock(world.state.river.bed, was.bed)
  claim rules.leaves_new_rock_bare(was.bed, world.state.river.bed, world.state.river.erosion)

  // Rock is tipped a load at a time, and is tipped or lifted only near the place that was named.
  claim was.bed.yard - world.state.river.bed.yard <= 12
  claim if order is :drop_rock(at) | :lift_rock(at) {
    riprap.moves_rock_only_near(at, was.bed, world.state.river.bed)
  }

  // In a flood, no order puts rock in the river. One for rock sets a load on its way, behind the
  // others and with five seconds to go, and no order does anything else to the loads.
  claim if was.weather.is_flooding() {
    identical(world.state.river.bed, was.bed) and identical(world.state.river.erosion, was.erosion)
  }

  claim if was.weather.is_flooding() and result is none and order is :drop_rock(at) {
    world.state.loads.last() is some(load)
      and identical(world.state.loads, old world.state.loads + [load])
      and identical(load.at, at)
      and load.boulders == min(12, was.bed.yard - haulage.boulders_in(old world.state.loads))
      and load.steps_left == 5 * 60
  } else {
    identical(world.state.loads, old world.state.loads)
  }

  // Only asking for a flood changes the weather, and that can't skip one, or restart it.
  claim world.state.river.weather.floods_past == was.weather.floods_past
  claim order is :bring_flood or identical(world.state.river.weather, was.weather)
  claim if was.weather.is_flooding() { world.state.river.weather.clock == was.weather.clock }

  // The masons are hired only when that's asked for, and stop only then or when a pier is moved.
  claim world.state.masons.are_hired == match order {
    :hire_masons(are_hired) => are_hired
    else => old world.state.masons.are_hired and not (result is none and order.moves_piers())
  }

  // No order counts a pier as lost, not even one that removes it.
  claim identical(world.state.book, old world.state.book)

  // An undermined pier has to fall, however many orders come before the next step.
  claim rules.saves_no_undermined_pier(was.bed, world.state.river.bed, was.bridges)

  // A pier goes only if the player asks for that, and comes only to the bridge that was named.
  claim every k, before in was.bridges {
    every pier in before.piers {
      world.state.river.bridges[k].piers.has(pier) or order.clears(before.site, pier.row)
    }
  }

  claim every k, after in world.state.river.bridges {
    every pier in after.piers {
      was.bridges[k].piers.has(pier)
        or (order.builds(after.site, pier.row)
          and not bridge.is_undermined(pier, after.site, world.state.river.bed))
    }
  }

  // In a flood, tipping rock is the only work that can be done.
  claim if was.weather.is_flooding() {
    world.state.river.bridges == was.bridges and rules.takes_no_rock(was.bed, world.state.river.bed)
  }

  // At low water, a pier is set wherever there's room, and removed when that's asked for.
  claim if order is :set_pier(site, row)
      and not was.weather.is_flooding()
      and was.bridge(site).has_room_at(row) {
    result is none and world.state.river.bridge(site).piers.any(pier => pier.row == row)
  }

  claim if order is :remove_pier(site, row) and not was.weather.is_flooding() {
    result is none and world.state.river.bridge(site).piers.all(pier => pier.row != row)
  }

  claim if order is :bring_flood and was.weather.clock < 0 and world.waiting is none {
    identical(world.state.river, river.as_brought(was))
      and identical(world.state.masons, old world.state.masons)
  }

  // No order ends the wait, and asking for the flood meanwhile can't make it a different one.
  claim world.waiting == old world.waiting and keeps_the_brink(old world, world, :brought)
  claim if world.waiting is not none and order is :bring_flood { identical(world, old world) }

  // An order can begin a try, but can't change one.
  claim if is_truly_watched(old world) { is_truly_watched(world) }
  claim identical(world.inspector.latest, old world.inspector.latest)
  claim if was.weather.clock < 0 <= world.state.river.weather.clock {
    world.inspector.under_way is some(trial) and trial.begins_from(was)
  } else {
    identical(world.inspector.under_way, old world.inspector.under_way)
  }

  if world.state.river.weather.is_flooding() and order.needs_low_water() { return :in_flood }
  refusal = carry_out(edit world, order)
  if refusal is none and order.moves_piers() {
    world.state.masons.are_hired = false
    world.inspector.call_the_roll(world.state.river.bridges)
  }

  refusal
}

// Goes back to the last moment of low water before a flood last began, and returns how many floods
// had passed by then. Returns none if there's no flood to try again.
export fn try_again(edit world: World) -> Int? {
  claim (result is none) == (old world.brink is none or old world.state.river.weather.is_flooding())
  claim identical(world.brink, old world.brink)
  claim if result is some(floods_past) {
    world.waiting is some(onset)
      and is_brink_of(world, onset, world.brink)
      and floods_past == world.state.river.weather.floods_past
  } else {
    identical(world, old world)
  }

  // The try that was left is still the one that's inspected.
  claim identical(world.inspector.latest, old world.inspector.latest)
    and identical(world.inspector.earlier, old world.inspector.earlier)
  claim if is_truly_watched(old world) { is_truly_watched(world) }

  if not can_try_again(world) { return none }
  Brink { state, onset } = copy (try world.brink)
  world.inspector.go_back(state.river.bridges)
  (world.state, world.waiting) = (state, onset)
  world.commotion = Commotion {}
  world.state.river.weather.floods_past
}

export fn survey_of(world: World) -> Survey {
  // The page is given the river's own counts and piers.
  claim result.accounts.size == Grain.all.size
  claim every grain: Grain {
    result.accounts[Int(grain)].is_true_of(grain, world.state.river.bed)
  }

  claim result.yard + haulage.boulders_in(result.loads) == world.state.river.bed.yard
  claim identical(result.loads, world.state.loads) and result.bridges == world.state.river.bridges
  claim result.inspection == world.inspector.report()

  Survey {
    ..survey.of(world.state.river),
    yard: boulders_to_order(world),
    loads: world.state.loads,
    commotion: world.commotion,
    carts: world.carts,
    has_masons: world.state.masons.are_hired,
    inspection: world.inspector.report(),
    can_try_again: can_try_again(world),
    is_waiting: world.waiting is not none,
  }
}

export fn is_flooding(world: World) -> Bool { world.state.river.weather.is_flooding() }

export fn plant_scenery() -> Scenery { scenery.plant() }

export fn profile_of(world: World, site: Crossing) -> List<Sounding> {
  profile.of(world.state.river, site)
}

export fn ground_texels(world: World, layer: LayerView) -> List<F32> {
  texels.of_ground(world.state.river, world.inspector.digging(layer, world.state.river))
}

export fn flow_texels(world: World) -> List<F32> { texels.of_flow(world.state.river) }
