// All that the page can do to the river, or ask of it. This module runs as Wasm, which is several
// times as fast as JavaScript here. A World stays inside it, and the page gets plain copies. Its
// parts in world/ have the work behind these calls, and what's proved of them.
import shading { Vec2, vec2 }
import ./brink { Brink, Onset }
import ./commotion { Commotion }
import ./haulage { Load }
import ./inspection { Inspector, LayerView }
import ./logbook { Entry, News }
import ./model/bed { Bed, Grain }
import ./model/bridge { PierRow }
import ./model/crossing { Crossing }
import ./model/grid { Cell }
import ./model/riprap { LoadSize }
import ./model/river { River, step_seconds }
import ./model/rules
import ./orders { Order, Refusal }
import ./saves { Save }
import ./scenery { Scenery }
import ./soundings { Sounding }
import ./state { State }
import ./survey { Survey }
import ./texels
import ./traffic { Cart }

part world/obeying, world/tries, world/promises, world/comparisons

// `brink` is from just before a flood last began. While the player has gone back to it, `waiting`
// says how the next step is to begin that flood again.
pub unique type World {
  state: State,
  inspector: Inspector = Inspector(),
  brink: Brink? = none,
  waiting: Onset? = none,
  commotion: Commotion = Commotion {},
  carts: List<Cart> = traffic.first_carts(),
}
  claim @state.is_consistent()
  claim if @waiting is some(onset) { onset.suits(@state.river.weather) }

// The first bridge is already built, as an example.
export fn new() -> World {
  claim result.state.river.bed.yard == 72 and is_truly_watched(result)
  claim every cell: Cell {
    result.state.river.bed.deepest[cell] == result.state.river.bed.level(cell)
  }

  var world = World { state: State { river: River() } }
  space_piers(edit world.state.river, :ford)
  world
}

// `entries` are the ledger's rows, which the page keeps.
export fn save_of(world: World, entries: [Entry]) -> List<u8> {
  claim reopen(result) is some((reopened, rows))
    and is_same_game(reopened, world)
    and identical(rows[..], entries)

  saves.write(Save {
    state: world.state,
    entries,
    inspector: world.inspector,
    brink: world.brink,
    waiting: world.waiting,
  })
}

// Gives none if the save can't be read. The carts begin afresh, and there are no wrecks.
export fn reopen(saved: [u8]) -> (World, List<Entry>)? {
  Save { state, entries, inspector, brink, waiting } = try saves.read(saved)
  (World { state, inspector, brink, waiting }, entries)
}

// Moves the game on by a sixtieth of a second. Its claims are spelled out in world/promises.stet.
export fn step(edit world: World) -> List<News> {
  claim step_counts_every_grain(old world, world)
  claim step_moves_grains_only_in_strong_flow(old world, world)
  claim step_spares_dry_and_still_cells(old world, world)
  claim step_topples_just_the_undermined(old world, world, result)
  claim step_counts_each_fall_once(old world, world, result)
  claim step_lands_no_load_early(old world, world)
  claim step_leaves_fresh_rock_bare(old world, world)
  claim step_records_the_digging(old world)
  claim step_lets_the_masons_build(old world, world)
  claim step_keeps_the_way_back(old world, world)
  claim step_keeps_the_inspection_true(old world, world)

  spec washed = washed_in(world)
  ready_for_a_flood(edit world)

  // The flow does its work first, and the logbook and the inspector see what it has done.
  spec (ready, watched) = (world.state.river, world.inspector.under_way)
  collapses = world.state.river.step()
  prove identical(world.state.river, washed)
  told = world.state.book.watch(world.state.river, collapses, world.inspector.try_number())
  world.inspector.watch(world.state.river)
  proof if watched is some(was) and world.inspector.newest() is some(trial) {
    inspection.stays_true(was, trial, ready, world.state.river)
  }

  if world.state.masons.step(world.state.river) is some(:set_pier(site, row)) {
    _ = set_pier(edit world, site, row)
  }

  prove identical(world.state.river.bed, washed.bed)
  prove not rules.has_undermined_pier(world.state.river.bridges, world.state.river.bed)

  // Every undermined pier has fallen by now, so no load can save one.
  due = haulage.advance(edit world.state.loads)
  haulage.land(due, edit world.state.river)

  // The rest is only for show.
  world.commotion.step(step_seconds, collapses, due)
  traffic.step(edit world.carts, step_seconds, world.state.river.bridges, is_flooding(world))
  told
}

// Carries out the player's order, or says why it can't be. Moving a pier takes over from the
// masons.
export fn obey(edit world: World, order: Order) -> Refusal? {
  claim order_counts_every_grain(old world, world)
  claim order_saves_no_undermined_pier(old world, world)
  claim order_counts_no_fall(old world, world)
  claim order_lands_no_load_early(old world, world, order, result)
  claim order_leaves_fresh_rock_bare(old world, world)
  claim order_records_the_digging(old world, world, order)
  claim order_does_only_what_it_says(old world, world, order, result)
  claim order_keeps_the_way_back(old world, world, order)
  claim order_keeps_the_inspection_true(old world, world)

  if is_flooding(world) and order.needs_low_water() { return :in_flood }
  refusal = carry_out(edit world, order)
  if refusal is none and order.moves_piers() {
    world.state.masons.are_hired = false
    world.inspector.call_the_roll(world.state.river.bridges)
  }

  refusal
}

// Goes back to the last moment of low water before a flood last began, and returns how many floods
// had passed by then. Returns none if there's no flood to try again.
export fn try_again(edit world: World) -> Int? {
  claim (result is none) == (old world.brink is none or old world.state.river.weather.is_flooding())
  claim identical(world.brink, old world.brink)
  claim if result is some(floods_past) {
    world.waiting is some(onset)
      and is_brink_of(world, onset, world.brink)
      and floods_past == world.state.river.weather.floods_past
  } else {
    identical(world, old world)
  }

  // The try that was left is still the one that's inspected.
  claim identical(world.inspector.latest, old world.inspector.latest)
    and identical(world.inspector.earlier, old world.inspector.earlier)
  claim if is_truly_watched(old world) { is_truly_watched(world) }

  if not can_try_again(world) { return none }
  Brink { state, onset } = copy (try world.brink)
  world.inspector.go_back(state.river.bridges)
  (world.state, world.waiting) = (state, onset)
  world.commotion = Commotion {}
  world.state.river.weather.floods_past
}

export fn survey_of(world: World) -> Survey {
  // The page is given the river's own counts and piers.
  claim result.accounts.size == Grain.all.size
  claim every grain: Grain {
    result.accounts[Int(grain)].is_true_of(grain, world.state.river.bed)
  }

  claim result.yard + haulage.boulders_in(result.loads) == world.state.river.bed.yard
  claim identical(result.loads, world.state.loads) and result.bridges == world.state.river.bridges
  claim result.inspection == world.inspector.report()

  Survey {
    ..survey.of(world.state.river),
    yard: boulders_to_order(world),
    loads: world.state.loads,
    commotion: world.commotion,
    carts: world.carts,
    has_masons: world.state.masons.are_hired,
    inspection: world.inspector.report(),
    can_try_again: can_try_again(world),
    is_waiting: world.waiting is not none,
  }
}

export fn is_flooding(world: World) -> Bool { world.state.river.weather.is_flooding() }

export fn plant_scenery() -> Scenery { scenery.plant() }

export fn soundings_of(world: World, site: Crossing) -> List<Sounding> {
  soundings.of(world.state.river, site)
}

export fn ground_texels(world: World, layer: LayerView) -> List<F32> {
  texels.of_ground(world.state.river, world.inspector.digging(layer, world.state.river))
}

export fn flow_texels(world: World) -> List<F32> { texels.of_flow(world.state.river) }
