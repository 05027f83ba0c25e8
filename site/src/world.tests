import ./inspection { Place }
import ./model/river { deepest_dig, prop_up_a_pier, push_sand, set_clock }
import ./model/weather
import ./orders { Tool }
import ./saves { in_first_layout }

// ## Playing a game
// The tests in world/ use these too.

// This is in steps.
const a_second = 60

pub fn world_of(take river: River) -> World { World { state: State { river } } }

fn take_steps(edit world: World, steps: Int) {
  for _ in 0..steps { _ = step(edit world) }
}

fn until_a_flood(edit world: World) {
  while not is_flooding(world) { _ = step(edit world) }
}

// Runs until a flood has passed. Returns its row of the ledger, and how many piers fell meanwhile.
pub fn through_a_flood(edit world: World) -> (Entry, Int) {
  var falls = 0
  loop {
    for news in step(edit world) {
      match news {
        :fell(_) => falls += 1
        :flood_passed(entry) => return (entry, falls)
      }
    }
  }
}

// Takes a flood's first few steps and then these turns, and skips to when it has a few steps to go.
// It brings the flood, unless that has begun or is about to.
pub fn near_the_end(edit world: World, meanwhile: [Turn] = []) {
  if world.waiting is none and world.state.river.weather.clock < -step_seconds {
    expect obey(edit world, :bring_flood) is none
  }

  _ = play(edit world, [Turn.wait(9)] + meanwhile)
  expect is_flooding(world)
  set_clock(edit world.state.river, weather.flood_seconds - 0.05)
}

// This is for tests that don't need the flood to dig.
pub fn through_a_short_flood(edit world: World, meanwhile: [Turn] = []) -> Entry {
  near_the_end(edit world, meanwhile: meanwhile)
  through_a_flood(edit world).0
}

fn place_at(site: Crossing, meters: Int) -> Place { Place { site, row: site.north + meters / 2 } }

// Orders a load of rock at the nose of the pier that's so many meters along a bridge.
pub fn guard_pier(edit world: World, site: Crossing, meters: Int) {
  nose = vec2(F32(site.column) - 2.5, F32(place_at(site, meters).row))
  expect obey(edit world, :drop_rock(nose)) is none
}

// What a player might do next, for tests that generate a game.
type Across = Int where 13 <= it <= 43
type Turn = click(Tool, Crossing, Across) | give_masons(Bool) | flood | wait(u8)
type Turns = List<Turn> where it.size <= 5

// Returns all that the player is told meanwhile.
fn play(edit world: World, turns: [Turn]) -> (List<Refusal?>, List<News>) {
  var answers = List<Refusal?>(), told = List<News>()
  for turn in turns {
    match turn {
      :click(tool, site, row) => {
        order = tool.aim(vec2(F32(site.column) - 2.5, F32(row)), world.state.river.bridges)
        answers.push(obey(edit world, order))
      }
      :give_masons(are_hired) => answers.push(obey(edit world, :hire_masons(are_hired)))
      :flood => answers.push(obey(edit world, :bring_flood))
      :wait(steps) => for _ in 0..steps % 16 { told.append(step(edit world)) }
    }
  }

  (answers, told)
}

// How deep a view shows a cell, in meters.
fn shown(world: World, layer: LayerView, column: grid.Column, row: grid.Row) -> F32 {
  ground_texels(world, layer)[grid.cell_at(column, row) * 4 + 3]
}

fn offered(world: World) -> List<LayerView> {
  LayerView.all.filter(layer => layer.is_offered(survey_of(world).inspection))
}

// ## Steps

fn open_bridges(world: World) -> Int {
  survey_of(world).bridges.count(standing => standing.is_open())
}

test "left alone, the masons open all seven bridges before the first flood, and spend no rock" {
  set_time_limit(3m)
  var world = new()
  take_steps(edit world, 11 * a_second)
  expect open_bridges(world) == 1
  take_steps(edit world, 18 * a_second)
  expect open_bridges(world) == 7 and not world.state.river.weather.is_flooding()
  expect survey_of(world).yard == 72
}

test "the masons stop when the player touches a pier, and go on when they're hired again" {
  set_time_limit(3m)
  var world = new()
  expect obey(edit world, :drop_rock(vec2(45, 29))) is none and survey_of(world).has_masons
  expect obey(edit world, :remove_pier(:ford, 29)) is none
  take_steps(edit world, 13 * a_second)
  expect open_bridges(world) == 0 and not survey_of(world).has_masons
  expect obey(edit world, :hire_masons(true)) is none
  take_steps(edit world, a_second)
  expect open_bridges(world) == 1
}

test "the masons open a bridge where the player's pier is in the way of one of theirs" {
  set_time_limit(3m)
  var world = new()
  expect obey(edit world, :set_pier(:bend, 15)) is none
  expect obey(edit world, :hire_masons(true)) is none
  players = world.state.river.bridge(:bend).piers[0]
  take_steps(edit world, 29 * a_second)
  expect open_bridges(world) == 7 and not world.state.river.weather.is_flooding()

  [first, between, last] =
    world.state.river.bridge(:bend).piers else panic("it should have three piers")
  expect first == players and 15 < between.row < 26 and last.row == 26
}

test "a fall is told once, and the masons mend the bridge without touching the player's pier" {
  set_time_limit(3m)
  var world = new()
  expect obey(edit world, :set_pier(:bend, 14)) is none
  expect obey(edit world, :hire_masons(true)) is none
  players = world.state.river.bridge(:bend).piers[0]
  nose = prop_up_a_pier(edit world.state.river)
  expect obey(edit world, :lift_rock(nose)) is none
  expect step(edit world) == [:fell(:ford)] and step(edit world).is_empty()
  expect open_bridges(world) == 0 and survey_of(world).commotion.wrecks.size == 1

  take_steps(edit world, 15 * a_second)
  expect open_bridges(world) == 2
  expect world.state.river.bridge(:bend).piers.map(pier => pier.row) == [14, 18, 26]
  expect world.state.river.bridge(:bend).piers[0] == players
}

test "a pier that falls at low water is lost in the next flood's row, and one that's removed isn't" {
  set_time_limit(5m)
  var world = new()
  expect obey(edit world, :space_piers(:narrows)) is none
  expect obey(edit world, :bring_flood) is none
  expect through_a_flood(edit world).0.piers_lost == 1

  nose = prop_up_a_pier(edit world.state.river)
  expect obey(edit world, :lift_rock(nose)) is none
  expect step(edit world) == [:fell(:ford)]
  expect obey(edit world, :remove_pier(:ford, 22)) is none
  expect obey(edit world, :space_piers(:narrows)) is none
  expect obey(edit world, :bring_flood) is none
  (entry, falls) = through_a_flood(edit world)
  expect entry.flood == 2 and falls > 0 and entry.piers_lost == falls + 1
}

test "the page is shown a hole as deep as it is, and the record of it once it has filled" {
  var world = new()
  (hole, heap) = (grid.cell_at(45, 29), grid.cell_at(44, 29))
  (first, footing) =
    (world.state.river.bed.level(hole), world.state.river.bridge(:ford).piers[1].footing)
  dug = F32(first - 1500) / 1000

  push_sand(edit world.state.river, hole, :upstream, 1500)
  gauge = survey_of(world).gauges_at(:ford)[1]
  expect gauge.row == 29 and gauge.spare.is_near(dug - F32(footing) / 1000, 0.0001)
  expect soundings_of(world, :ford)[29].bed == dug
    and ground_texels(world, :all_floods)[hole * 4] == dug

  push_sand(edit world.state.river, heap, :downstream, 1500)
  (sounding, numbers) = (soundings_of(world, :ford)[29], ground_texels(world, :all_floods))
  expect sounding.deepest == dug and sounding.bed > dug + 1.3
  expect numbers[hole * 4] == F32(first) / 1000
  expect numbers[hole * 4 + 3] == 1.5 and numbers[heap * 4 + 3] == 0
  expect survey_of(world).gauges_at(:ford)[1].spare == 2.1
}

test "a load in the open river deepens the digging around it, from 8 cm to 34" {
  set_time_limit(5m)
  (loads, millimeters) = each((0, 83), (1, 344))
  var world = new()
  expect obey(edit world, :hire_masons(false)) is none
  for _ in 0..loads { expect obey(edit world, :drop_rock(vec2(80, 33))) is none }
  expect obey(edit world, :bring_flood) is none
  _ = through_a_flood(edit world)

  bare =
    grid.cells_within(78, 29, 9, 9).filter(cell => world.state.river.bed.count(:rock, cell) == 0)
  expect deepest_dig(world.state.river, bare).is_near(F32(millimeters) / 1000, 0.015)
}

// ## Saves

test "a reopened game goes on just as the saved one does" (before: Turns, after: Turns) {
  set_time_limit(5m)
  var world = new()
  world.state.masons.wait = 0.1
  _ = play(edit world, before)
  entries = [Entry { flood: 1, crest: 3.2, bridges_open: 4, piers_lost: 3, closest_call: none }]
  var reopened = reopen(save_of(world, entries)) else panic("the save should be readable")
  expect reopened.1 == entries

  turns = after + [Turn.wait(9)]
  expect play(edit reopened.0, turns) == play(edit world, turns)
  expect reopened.0.state == world.state and reopened.0.inspector == world.inspector
  expect reopened.0.brink == world.brink and reopened.0.waiting == world.waiting
}

test "a fall at low water is still counted once its game has been reopened" {
  var world = new()
  nose = prop_up_a_pier(edit world.state.river)
  expect obey(edit world, :lift_rock(nose)) is none and step(edit world) == [:fell(:ford)]
  expect obey(edit world, :bring_flood) is none
  expect reopen(save_of(world, [])) is some((reopened, _)) and reopened.state.book.piers_lost == 1
}

// ## Three games that mustn't change
// Each figure is the checksum of a game as it plays today, and covers every cell's grains and
// water, the piers, the masons and the ledger. So these fail if the river does anything differently
// at all. Change a figure only if the river is meant to change.

// The first layout has just those things, so a change to what else is saved leaves these alone.
fn checksum_of(world: World, entries: [Entry] = []) -> u32? {
  in_first_layout(save_of(world, entries)).le32(0)
}

// These are as each of the first three floods begins, and as it has passed.
const left_alone: [(u32, u32); 3] = [
  (2993790738, 1097979891), (2047012300, 3551896906), (3206097800, 281977111),
]

test "a game that's left alone always plays the same, and has two views" {
  set_time_limit(10m)
  var world = new(), entries = List<Entry>()
  for (as_it_began, as_it_had_passed) in left_alone {
    until_a_flood(edit world)
    expect checksum_of(world, entries: entries) == as_it_began
    entries.push(through_a_flood(edit world).0)
    expect checksum_of(world, entries: entries) == as_it_had_passed
  }

  // The third flood is lower than the second, and digs less.
  expect shown(world, :all_floods, 44, 28).to_fixed(2) == "1.59"
  expect shown(world, :latest_flood, 44, 28).to_fixed(2) == "1.35"
  expect offered(world) == [:all_floods, :latest_flood] and entries.all(entry => entry.tries == 1)
}

test "a game whose rock is all tipped at low water always plays the same" {
  set_time_limit(10m)
  var world = new()
  guard_pier(edit world, :crooked, 38)
  guard_pier(edit world, :ford, 42)
  expect obey(edit world, :lift_rock(vec2(43, 36))) is none
  _ = through_a_flood(edit world)
  while world.state.river.bed.yard > 0 { guard_pier(edit world, :bend, 34) }
  _ = through_a_flood(edit world)
  expect checksum_of(world) == 892473459
}

test "loads land just as if they were tipped five seconds later, in order, even after the flood" {
  set_time_limit(10m)
  var world = new()
  until_a_flood(edit world)
  take_steps(edit world, 7 * a_second)
  guard_pier(edit world, :bend, 34)
  guard_pier(edit world, :bend, 36)
  take_steps(edit world, 5 * a_second)
  guard_pier(edit world, :narrows, 20)
  take_steps(edit world, 33 * a_second)
  guard_pier(edit world, :ford, 42)
  take_steps(edit world, 5 * a_second)

  // The figure is from a game in which these were put straight in the river, at 12, 17 and 50 s.
  expect not is_flooding(world) and checksum_of(world) == 471802500
}
