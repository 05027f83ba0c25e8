import ./inspection { Inspection, LayerView, Outcome, Place, in_words }
import ./logbook { Entry }
import ./model/river { deepest_dig, prop_up_a_pier, push_sand, set_clock }
import ./model/weather
import ./orders { Tool }
import ./saves { in_first_layout }

// ## Playing a game

// This is in steps.
const a_second = 60

pub fn world_of(take river: River) -> World { World { state: State { river } } }

fn take_steps(edit world: World, steps: Int) {
  for _ in 0..steps { _ = step(edit world) }
}

fn until_a_flood(edit world: World) {
  while not is_flooding(world) { _ = step(edit world) }
}

// Runs until a flood has passed. Returns its row of the ledger, and how many piers fell meanwhile.
pub fn through_a_flood(edit world: World) -> (Entry, Int) {
  var falls = 0
  loop {
    for news in step(edit world) {
      match news {
        :fell(_) => falls += 1
        :flood_passed(entry) => return (entry, falls)
      }
    }
  }
}

// Takes a flood's first few steps and then these turns, and skips to when it has a few steps to go.
// It brings the flood, unless that has begun or is about to.
pub fn near_the_end(edit world: World, meanwhile: [Turn] = []) {
  if world.waiting is none and world.state.river.weather.clock < -step_seconds {
    expect obey(edit world, :bring_flood) is none
  }

  _ = play(edit world, [Turn.wait(9)] + meanwhile)
  expect is_flooding(world)
  set_clock(edit world.state.river, weather.flood_seconds - 0.05)
}

// This is for tests that don't need the flood to dig.
pub fn through_a_short_flood(edit world: World, meanwhile: [Turn] = []) -> Entry {
  near_the_end(edit world, meanwhile: meanwhile)
  through_a_flood(edit world).0
}

fn place_at(site: Crossing, meters: Int) -> Place { Place { site, row: site.north + meters / 2 } }

// Orders a load of rock at the nose of the pier that's so many meters along a bridge.
pub fn guard_pier(edit world: World, site: Crossing, meters: Int) {
  nose = vec2(F32(site.column) - 2.5, F32(place_at(site, meters).row))
  expect obey(edit world, :drop_rock(nose)) is none
}

pub type Across = Int where 13 <= it <= 43

// Returns all that the player is told meanwhile.
fn play(edit world: World, turns: [Turn]) -> (List<Refusal?>, List<News>) {
  var answers = List<Refusal?>(), told = List<News>()
  for turn in turns {
    match turn {
      :click(tool, site, row) => {
        order = tool.aim(vec2(F32(site.column) - 2.5, F32(row)), world.state.river.bridges)
        answers.push(obey(edit world, order))
      }
      :give_masons(are_hired) => answers.push(obey(edit world, :hire_masons(are_hired)))
      :flood => answers.push(obey(edit world, :bring_flood))
      :wait(steps) => for _ in 0..steps % 16 { told.append(step(edit world)) }
    }
  }

  (answers, told)
}

// ## Steps and orders

fn open_bridges(world: World) -> Int {
  survey_of(world).bridges.count(standing => standing.is_open())
}

test "left alone, the masons open all seven bridges before the first flood, and spend no rock" {
  set_time_limit(3m)
  var world = new()
  take_steps(edit world, 11 * a_second)
  expect open_bridges(world) == 1
  take_steps(edit world, 18 * a_second)
  expect open_bridges(world) == 7 and not world.state.river.weather.is_flooding()
  expect survey_of(world).yard == 72
}

test "the masons stop when the player touches a pier, and go on when they're hired again" {
  set_time_limit(3m)
  var world = new()
  expect obey(edit world, :drop_rock(vec2(45, 29))) is none and survey_of(world).has_masons
  expect obey(edit world, :remove_pier(:ford, 29)) is none
  take_steps(edit world, 13 * a_second)
  expect open_bridges(world) == 0 and not survey_of(world).has_masons
  expect obey(edit world, :hire_masons(true)) is none
  take_steps(edit world, a_second)
  expect open_bridges(world) == 1
}

test "the masons open a bridge where the player's pier is in the way of one of theirs" {
  set_time_limit(3m)
  var world = new()
  expect obey(edit world, :set_pier(:bend, 15)) is none
  expect obey(edit world, :hire_masons(true)) is none
  players = world.state.river.bridge(:bend).piers[0]
  take_steps(edit world, 29 * a_second)
  expect open_bridges(world) == 7 and not world.state.river.weather.is_flooding()

  [first, between, last] =
    world.state.river.bridge(:bend).piers else panic("it should have three piers")
  expect first == players and 15 < between.row < 26 and last.row == 26
}

test "spacing piers evenly clears away the others, and keeps the footing of one that's in place" {
  var world = new()
  kept = world.state.river.bridge(:ford).piers[0]
  take_steps(edit world, a_second)
  expect obey(edit world, :remove_pier(:ford, 29)) is none
  expect obey(edit world, :set_pier(:ford, 31)) is none
  expect obey(edit world, :space_piers(:ford)) is none
  piers = world.state.river.bridge(:ford).piers
  expect piers.map(pier => pier.row) == [22, 29, 36] and piers[0] == kept
}

test "an order that can't be carried out says why" {
  var world = new()
  expect obey(edit world, :set_pier(:ford, 24)) == :no_room
  expect obey(edit world, :drop_rock(vec2(40, -7))) == :too_far
  expect obey(edit world, :lift_rock(vec2(40, 28))) == :nothing_there
  expect obey(edit world, :bring_flood) is none
  expect obey(edit world, :space_piers(:bend)) == :in_flood
}

test "a fall is told once, and the masons mend the bridge without touching the player's pier" {
  set_time_limit(3m)
  var world = new()
  expect obey(edit world, :set_pier(:bend, 14)) is none
  expect obey(edit world, :hire_masons(true)) is none
  players = world.state.river.bridge(:bend).piers[0]
  nose = prop_up_a_pier(edit world.state.river)
  expect obey(edit world, :lift_rock(nose)) is none
  expect step(edit world) == [:fell(:ford)] and step(edit world).is_empty()
  expect open_bridges(world) == 0 and survey_of(world).commotion.wrecks.size == 1

  take_steps(edit world, 15 * a_second)
  expect open_bridges(world) == 2
  expect world.state.river.bridge(:bend).piers.map(pier => pier.row) == [14, 18, 26]
  expect world.state.river.bridge(:bend).piers[0] == players
}

test "a pier that falls at low water is lost in the next flood's row, and one that's removed isn't" {
  set_time_limit(5m)
  var world = new()
  expect obey(edit world, :space_piers(:narrows)) is none
  expect obey(edit world, :bring_flood) is none
  expect through_a_flood(edit world).0.piers_lost == 1

  nose = prop_up_a_pier(edit world.state.river)
  expect obey(edit world, :lift_rock(nose)) is none
  expect step(edit world) == [:fell(:ford)]
  expect obey(edit world, :remove_pier(:ford, 22)) is none
  expect obey(edit world, :space_piers(:narrows)) is none
  expect obey(edit world, :bring_flood) is none
  (entry, falls) = through_a_flood(edit world)
  expect entry.flood == 2 and falls > 0 and entry.piers_lost == falls + 1
}

test "rock can't be tipped back to save a pier whose bed has already dropped below its footing" {
  var world = new()
  nose = prop_up_a_pier(edit world.state.river)
  expect obey(edit world, :lift_rock(nose)) is none
  expect survey_of(world).gauges_at(:ford)[1].spare < 0

  // While the river is paused, no step comes between the two orders.
  expect obey(edit world, :drop_rock(nose)) == :pier_falling
  expect step(edit world) == [:fell(:ford)]
  expect obey(edit world, :drop_rock(nose)) is none
}

test "a pier that's refused leaves the masons at work" {
  var world = new()
  expect obey(edit world, :set_pier(:ford, 24)) == :no_room and survey_of(world).has_masons
}

test "a click anywhere with any tool is carried out or refused" (tool: Tool, x: F32, y: F32) {
  set_time_limit(3m)
  var world = new()
  before = copy world.state.river.bridges
  order = tool.aim(vec2(x, y), world.state.river.bridges)
  match obey(edit world, order) {
    none => expect world.state.river.bridges != before or world.state.river.bed.yard < 72
    some(refusal) => expect refusal == match tool {
      :pier => Refusal.no_room
      :rock => :too_far
      :lift => :nothing_there
    }
  }
}

test "the page is shown a hole as deep as it is, and the record of it once it has filled" {
  var world = new()
  (hole, heap) = (grid.cell_at(45, 29), grid.cell_at(44, 29))
  (first, footing) =
    (world.state.river.bed.level(hole), world.state.river.bridge(:ford).piers[1].footing)
  dug = F32(first - 1500) / 1000

  push_sand(edit world.state.river, hole, :upstream, 1500)
  gauge = survey_of(world).gauges_at(:ford)[1]
  expect gauge.row == 29 and gauge.spare.is_near(dug - F32(footing) / 1000, 0.0001)
  expect profile_of(world, :ford)[29].bed == dug
    and ground_texels(world, :all_floods)[hole * 4] == dug

  push_sand(edit world.state.river, heap, :downstream, 1500)
  (sounding, numbers) = (profile_of(world, :ford)[29], ground_texels(world, :all_floods))
  expect sounding.deepest == dug and sounding.bed > dug + 1.3
  expect numbers[hole * 4] == F32(first) / 1000
  expect numbers[hole * 4 + 3] == 1.5 and numbers[heap * 4 + 3] == 0
  expect survey_of(world).gauges_at(:ford)[1].spare == 2.1
}

test "a load in the open river deepens the digging around it, from 8 cm to 34" {
  set_time_limit(5m)
  (loads, millimeters) = each((0, 83), (1, 344))
  var world = new()
  expect obey(edit world, :hire_masons(false)) is none
  for _ in 0..loads { expect obey(edit world, :drop_rock(vec2(80, 33))) is none }
  expect obey(edit world, :bring_flood) is none
  _ = through_a_flood(edit world)

  bare =
    grid.cells_within(78, 29, 9, 9).filter(cell => world.state.river.bed.count(:rock, cell) == 0)
  expect deepest_dig(world.state.river, bare).is_near(F32(millimeters) / 1000, 0.015)
}

type Turn = click(Tool, Crossing, Across) | give_masons(Bool) | flood | wait(u8)
type Turns = List<Turn> where it.size <= 5

test "a reopened game goes on just as the saved one does" (before: Turns, after: Turns) {
  set_time_limit(5m)
  var world = new()
  world.state.masons.wait = 0.1
  _ = play(edit world, before)
  entries = [Entry { flood: 1, crest: 3.2, bridges_open: 4, piers_lost: 3, closest_call: none }]
  var reopened = reopen(save_of(world, entries)) else panic("the save should be readable")
  expect reopened.1 == entries

  turns = after + [Turn.wait(9)]
  expect play(edit reopened.0, turns) == play(edit world, turns)
  expect reopened.0.state == world.state and reopened.0.inspector == world.inspector
  expect reopened.0.brink == world.brink and reopened.0.waiting == world.waiting
}

test "a fall at low water is still counted once its game has been reopened" {
  var world = new()
  nose = prop_up_a_pier(edit world.state.river)
  expect obey(edit world, :lift_rock(nose)) is none and step(edit world) == [:fell(:ford)]
  expect obey(edit world, :bring_flood) is none
  expect reopen(save_of(world, [])) is some((reopened, _)) and reopened.state.book.piers_lost == 1
}

// ## The inspection

fn inspect(world: World) -> Inspection {
  survey_of(world).inspection else panic("there should be a flood to inspect")
}

// Runs until a flood has passed, and gives each pier's outcome by reading its gauge at every
// moment.
fn watch_the_gauges(edit world: World) -> Map<Place, Outcome> {
  var least = Map<Place, F32>(), has_passed = false
  loop {
    gauges = survey.gauges_in(world.state.river)
    for gauge in gauges {
      edit low = least.get_or_insert(Place { site: gauge.site, row: gauge.row }, gauge.spare)
      low = min(low, gauge.spare)
    }

    if has_passed {
      return Map.of(least.keys(), place => {
        millimeters = ((least.get(place) else panic("it's a key")) * 1000).round().to_int_clamped()
        centimeters = millimeters / 10 + (if millimeters % 10 >= 5 { 1 } else { 0 })
        stands = gauges.any(gauge => gauge.site == place.site and gauge.row == place.row)
        (place, if stands { Outcome.spared(max(centimeters, 1)) } else { :fell })
      })
    }

    has_passed = step(edit world).any(news => news is :flood_passed(_))
  }
}

test "the inspection lists each pier once, as its gauge read at its worst in that flood alone" {
  set_time_limit(10m)
  var world = new()
  for flood in 1..=2 {
    until_a_flood(edit world)
    expect survey_of(world).inspection?.flood == if flood == 1 { none } else { flood - 1 }
    expect (survey_of(world).inspection?.labels else []).is_empty()

    outcomes = watch_the_gauges(edit world)
    found = inspect(world)
    expect found.flood == flood and found.lines.size == 18 and outcomes.size == 18
    for place, outcome in outcomes {
      expect found.lines.filter(line => line.place == place).map(line => line.outcome) == [outcome]
      expect found.label_of(place) == if outcome == :fell { none } else { outcome }
    }
  }
}

test "a pier that's set since the flood has no label, even on the very same footing" {
  var world = new()
  expect obey(edit world, :set_pier(:island, 28)) is none
  _ = through_a_short_flood(edit world)
  (before, piers) = (inspect(world), copy world.state.river.bridge(:island).piers)
  expect before.label_of(place_at(:island, 38)) == :spared(200)

  expect obey(edit world, :remove_pier(:island, 28)) is none
  expect obey(edit world, :set_pier(:island, 28)) is none
  expect obey(edit world, :space_piers(:ford)) is none
  expect world.state.river.bridge(:island).piers == piers and inspect(world).lines == before.lines
  expect inspect(world).labels == before.lines.filter(line => line.place.site == :ford)
}

test "a pier that the masons replace in the very step that it falls has no label" {
  var world = new()
  _ = through_a_short_flood(edit world)
  nose = prop_up_a_pier(edit world.state.river)
  expect obey(edit world, :lift_rock(nose)) is none
  world.state.masons.wait = 0
  expect step(edit world) == [:fell(:ford)] and world.state.river.bridge(:ford).piers.size == 3
  expect inspect(world).labels.map(line => line.place.row).sorted() == [22, 36]
}

test "a pier that's undermined with no step left before the flood is listed as fallen" {
  var world = new()
  if each(true, false) { set_clock(edit world.state.river, -0.001) }
  nose = prop_up_a_pier(edit world.state.river)
  expect obey(edit world, :lift_rock(nose)) is none
  expect through_a_short_flood(edit world).piers_lost == 1
  lines = in_words(inspect(world).lines)
  expect lines.size == 3 and lines.filter(line => line.ends_with("Fell")) == [lines[0]]
  expect lines[0] == "Miller's Ford 28 m: Fell"
}

test "a pier that falls in the step with which the flood passes is listed as fallen" {
  var world = new()
  expect obey(edit world, :bring_flood) is none
  set_clock(edit world.state.river, weather.flood_seconds - 0.001)

  // This hole stands in for one that the last step's sweep would dig.
  expect world.state.river.has_just_swept()
  push_sand(edit world.state.river, grid.cell_at(45, 29), :upstream, 2200)
  [:fell(:ford), :flood_passed(entry)] = step(edit world) else panic("it should fall as it passes")
  expect entry.piers_lost == 1 and in_words(inspect(world).lines)[0] == "Miller's Ford 28 m: Fell"
}

// ## Trying again

test "a flood that was brought early is tried again from that moment, without the rock tipped in it" {
  set_time_limit(10m)
  var tried = new(), plain = new()
  take_steps(edit tried, 2 * a_second)
  take_steps(edit plain, 2 * a_second)
  expect try_again(edit tried) is none and obey(edit tried, :bring_flood) is none
  take_steps(edit tried, 5 * a_second)
  expect obey(edit tried, :drop_rock(vec2(45.5, 29))) is none and try_again(edit tried) is none
  _ = through_a_flood(edit tried)
  take_steps(edit tried, 13 * a_second)

  expect try_again(edit tried) == 0 and survey_of(tried).is_waiting
  expect tried.state == plain.state

  expect step(edit tried).is_empty() and is_flooding(tried) and not survey_of(tried).is_waiting
  expect obey(edit plain, :bring_flood) is none
  expect through_a_flood(edit tried).0 == Entry { ..through_a_flood(edit plain).0, tries: 2 }
  expect tried.state == plain.state
}

// A flood may come by itself, be brought long before that, or be brought in the very last step.
type Start = by_itself | early | at_the_last

fn start(edit world: World, how: Start) {
  if how != :by_itself { expect obey(edit world, :bring_flood) is none }
}

// The player does `undone` before going back, `work` while the river waits, and then `in_flood`.
data Attempt { undone: Turns, is_reloaded: Bool, work: Turns, is_asked_for: Bool, in_flood: Turns }
type Attempts = List<Attempt> where 1 <= it.size <= 3

test "trying again ends as if only the orders that weren't undone had been given" (
  how: Start,
  attempts: Attempts,
) {
  set_time_limit(10m)
  var tried = new(), plain = new()
  if how != :early {
    set_clock(edit tried.state.river, -0.01)
    set_clock(edit plain.state.river, -0.01)
  }

  start(edit tried, how)
  var entry = through_a_short_flood(edit tried)
  for attempt in attempts {
    _ = play(edit tried, attempt.undone.filter(turn => turn != :flood))
    expect try_again(edit tried) == 0
    if attempt.is_reloaded {
      tried = (reopen(save_of(tried, [])) else panic("it's readable")).0
    }

    work = attempt.work.filter(turn => turn is :click(_, _, _) | :give_masons(_))
    expect play(edit tried, work) == play(edit plain, work)
    expect tried.state == plain.state
    expect survey_of(tried).is_waiting
    if attempt.is_asked_for { expect obey(edit tried, :bring_flood) is none }
    entry = through_a_short_flood(edit tried, meanwhile: attempt.in_flood)
  }

  start(edit plain, how)
  only = through_a_short_flood(edit plain, meanwhile: attempts[attempts.size - 1].in_flood)
  expect only.tries == 1 and entry == Entry { ..only, tries: attempts.size + 1 }
  expect tried.state == plain.state
}

test "going back again while the river waits undoes the work since, and isn't another try" {
  var world = new()
  _ = through_a_short_flood(edit world)
  expect try_again(edit world) == 0
  (before, found) = (copy world.state.river, inspect(world))
  expect obey(edit world, :remove_pier(:ford, 29)) is none and inspect(world).labels.size == 2
  expect try_again(edit world) == 0 and world.state.river == before and inspect(world) == found
  expect through_a_short_flood(edit world).tries == 2
}

test "a fall at low water is in the next flood's row at each try, and not in its inspection" {
  set_time_limit(10m)
  var world = new()
  _ = through_a_short_flood(edit world)
  nose = prop_up_a_pier(edit world.state.river)
  expect obey(edit world, :lift_rock(nose)) is none and step(edit world) == [:fell(:ford)]
  expect obey(edit world, :space_piers(:narrows)) is none
  for tries in 1..=2 {
    expect obey(edit world, :bring_flood) is none
    entry = through_a_flood(edit world).0
    fallen = inspect(world).lines.count(line => line.outcome == :fell)
    expect (entry.flood, entry.tries) == (2, tries) and fallen > 0
    expect entry.piers_lost == fallen + 1 and try_again(edit world) == 1
  }
}

test "a save in the first layout has no tries, and gets them from the next flood to begin" {
  var old_game = new()
  entries = [through_a_short_flood(edit old_game)]
  is_in_a_flood = each(false, true)
  if is_in_a_flood { expect obey(edit old_game, :bring_flood) is none }
  var opened = reopen(in_first_layout(save_of(old_game, entries))) else panic("it should open")
  expect opened.1 == entries and entries[0].tries == 1
  edit world = opened.0
  expect world.state == old_game.state

  if is_in_a_flood { expect through_a_short_flood(edit world).tries == 1 }
  expect survey_of(world).inspection is none and try_again(edit world) is none
  entry = through_a_short_flood(edit world)
  expect entry.tries == 1 and inspect(world).flood == entry.flood
  expect try_again(edit world) == entry.flood - 1
}

// ## The layer's views

// How deep a view shows a cell, in meters.
fn shown(world: World, layer: LayerView, column: grid.Column, row: grid.Row) -> F32 {
  ground_texels(world, layer)[grid.cell_at(column, row) * 4 + 3]
}

// The crossings that are nearest to the cells in which "Change" has a color.
fn changed_crossings(world: World) -> List<Crossing> {
  numbers = ground_texels(world, :change)
  var sites = Set<Crossing>()
  for cell in 0..grid.cell_count {
    if numbers[cell * 4 + 3].abs() >= 0.2 { sites.add(crossing.nearest(F32(grid.column_of(cell)))) }
  }

  Crossing.all.filter(site => sites.has(site))
}

fn offered(world: World) -> List<LayerView> {
  LayerView.all.filter(layer => layer.is_offered(survey_of(world).inspection))
}

test "the layer's change shows where the rock of each try sent the digging" {
  set_time_limit(15m)
  var world = new()
  expect offered(world) == [:all_floods]
  _ = through_a_flood(edit world)
  expect offered(world) == [:all_floods, :latest_flood] and try_again(edit world) == 0
  _ = through_a_flood(edit world)
  expect offered(world) == LayerView.all and changed_crossings(world).is_empty()
  expect shown(world, :all_floods, 365, 33).to_fixed(1) == "2.8"

  // The try that was left is still shown, though the lasting layer has gone back.
  expect try_again(edit world) == 0 and shown(world, :all_floods, 365, 33) < 0.5
  guard_pier(edit world, :crooked, 38)
  take_steps(edit world, 20 * a_second)
  expect shown(world, :latest_flood, 365, 33).to_fixed(1) == "2.8"
  _ = through_a_flood(edit world)
  expect shown(world, :change, 365, 33).to_fixed(1) == "-3.0"
  expect shown(world, :change, 373, 37).to_fixed(1) == "2.3"
  expect changed_crossings(world) == [:crooked] and shown(world, :all_floods, 365, 33) < 0.5

  (left, reopened) = (ground_texels(world, :change), reopen(save_of(world, [])))
  expect reopened is some((again, _)) and ground_texels(again, :change) == left
  expect try_again(edit world) == 0 and shown(world, :change, 373, 37).to_fixed(1) == "2.3"
  guard_pier(edit world, :bend, 34)
  guard_pier(edit world, :narrows, 20)
  _ = through_a_flood(edit world)
  expect changed_crossings(world) == [:bend, :narrows]

  expect obey(edit world, :bring_flood) is none
  expect changed_crossings(world) == [:bend, :narrows] and offered(world) == LayerView.all
  _ = through_a_short_flood(edit world)
  expect offered(world) == [:all_floods, :latest_flood]
}

// ## Rock in a flood

fn boulders_in_the_river(world: World) -> Int {
  survey_of(world).accounts[Int(Grain.rock)].in_river
}

// The boulders that can be ordered, those on the way, and those in the river.
fn rock_of(world: World) -> (Int, Int, Int) {
  now = survey_of(world)
  (now.yard, haulage.boulders_in(now.loads), boulders_in_the_river(world))
}

test "each load takes its own 300 steps, shelters nothing meanwhile, and splashes as it lands" {
  set_time_limit(5m)
  var world = new(), bare = new()
  expect obey(edit world, :bring_flood) is none and obey(edit bare, :bring_flood) is none
  guard_pier(edit world, :ford, 42)
  take_steps(edit world, 1)
  guard_pier(edit world, :ford, 14)
  expect survey_of(world).commotion.splashes.is_empty()

  take_steps(edit world, 298)
  take_steps(edit bare, 299)
  expect rock_of(world) == (48, 24, 0) and world.state.river == bare.state.river
  take_steps(edit world, 1)
  expect rock_of(world) == (48, 12, 12)
  expect survey_of(world).commotion.splashes.map(splash => splash.at) == [vec2(45.5, 36)]
  take_steps(edit world, 1)
  expect rock_of(world) == (48, 0, 24)
}

test "in a flood, an order for rock is refused just where it is at low water" {
  x = each(F32(-2.2), -2, 40, 466, 466.2)
  var calm = new(), flooded = new()
  expect obey(edit flooded, :bring_flood) is none
  for y in [F32(-7), -2.2, -2, 0, 29, 58, 58.2] {
    order = Order.drop_rock(vec2(x, y))
    expect obey(edit flooded, order) == obey(edit calm, order)
    expect survey_of(flooded).yard == survey_of(calm).yard
  }
}

test "a load keeps its size when the quarry sends more, and its boulders can't be tipped meanwhile" {
  set_time_limit(5m)
  var world = new()
  for _ in 0..67 { world.state.river.drop_rock(vec2(80, 33), boulders: 1) }
  near_the_end(edit world)
  guard_pier(edit world, :ford, 42)
  expect rock_of(world) == (0, 5, 67) and obey(edit world, :drop_rock(vec2(20, 28))) == :no_rock

  _ = through_a_flood(edit world)
  expect rock_of(world) == (24, 5, 67)
  if each(false, true) {
    world.state.river.drop_rock(vec2(80, 33), boulders: 3)
    for _ in 0..2 { guard_pier(edit world, :ford, 14) }
    expect rock_of(world) == (0, 5, 91) and obey(edit world, :drop_rock(vec2(20, 28))) == :no_rock
  }

  (yard, _, in_river) = rock_of(world)
  take_steps(edit world, 5 * a_second)
  expect rock_of(world) == (yard, 0, in_river + 5)
}

test "a load that's due can't save a pier that's already undermined, and still lands on time" {
  var world = new()
  nose = prop_up_a_pier(edit world.state.river)
  world.state.loads = [Load { at: nose, boulders: 12, steps_left: 1 }]
  expect obey(edit world, :lift_rock(nose)) is none
  expect step(edit world) == [:fell(:ford)] and rock_of(world) == (60, 0, 12)
}

test "a load that outlasts its flood is saved, and is on its way again at each try of the next" {
  set_time_limit(5m)
  var world = new()
  near_the_end(edit world)
  guard_pier(edit world, :ford, 42)
  _ = through_a_flood(edit world)
  loads = copy world.state.loads
  near_the_end(edit world)
  guard_pier(edit world, :ford, 14)
  _ = through_a_flood(edit world)

  world = (reopen(save_of(world, [])) else panic("it's readable")).0
  expect rock_of(world) == (96, 24, 0)
  take_steps(edit world, 5 * a_second)
  expect rock_of(world) == (96, 0, 24) and try_again(edit world) == 1
  expect rock_of(world) == (84, 12, 0) and world.state.loads == loads
  take_steps(edit world, 5 * a_second)
  expect rock_of(world) == (84, 0, 12)
}

// ## Three games that mustn't change
// Each figure is the checksum of a game as it plays today, and covers every cell's grains and
// water, the piers, the masons and the ledger. So these fail if the river does anything differently
// at all. Change a figure only if the river is meant to change.

// The first layout has just those things, so a change to what else is saved leaves these alone.
fn checksum_of(world: World, entries: [Entry] = []) -> u32? {
  in_first_layout(save_of(world, entries)).le32(0)
}

// These are as each of the first three floods begins, and as it has passed.
const left_alone: [(u32, u32); 3] = [
  (2993790738, 1097979891), (2047012300, 3551896906), (3206097800, 281977111),
]

test "a game that's left alone always plays the same, and has two views" {
  set_time_limit(10m)
  var world = new(), entries = List<Entry>()
  for (as_it_began, as_it_had_passed) in left_alone {
    until_a_flood(edit world)
    expect checksum_of(world, entries: entries) == as_it_began
    entries.push(through_a_flood(edit world).0)
    expect checksum_of(world, entries: entries) == as_it_had_passed
  }

  // The third flood is lower than the second, and digs less.
  expect shown(world, :all_floods, 44, 28).to_fixed(2) == "1.59"
  expect shown(world, :latest_flood, 44, 28).to_fixed(2) == "1.35"
  expect offered(world) == [:all_floods, :latest_flood] and entries.all(entry => entry.tries == 1)
}

test "a game whose rock is all tipped at low water always plays the same" {
  set_time_limit(10m)
  var world = new()
  guard_pier(edit world, :crooked, 38)
  guard_pier(edit world, :ford, 42)
  expect obey(edit world, :lift_rock(vec2(43, 36))) is none
  _ = through_a_flood(edit world)
  while world.state.river.bed.yard > 0 { guard_pier(edit world, :bend, 34) }
  _ = through_a_flood(edit world)
  expect checksum_of(world) == 892473459
}

test "loads land just as if they were tipped five seconds later, in order, even after the flood" {
  set_time_limit(10m)
  var world = new()
  until_a_flood(edit world)
  take_steps(edit world, 7 * a_second)
  guard_pier(edit world, :bend, 34)
  guard_pier(edit world, :bend, 36)
  take_steps(edit world, 5 * a_second)
  guard_pier(edit world, :narrows, 20)
  take_steps(edit world, 33 * a_second)
  guard_pier(edit world, :ford, 42)
  take_steps(edit world, 5 * a_second)

  // The figure is from a game in which these were put straight in the river, at 12, 17 and 50 s.
  expect not is_flooding(world) and checksum_of(world) == 471802500
}
