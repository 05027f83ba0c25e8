import ../inspection { Inspection, Outcome, Place, in_words }
import ../model/river { prop_up_a_pier, push_sand, set_clock }
import ../model/weather
import ../saves { in_first_layout }

// ## The inspection

fn inspect(world: World) -> Inspection {
  survey_of(world).inspection else panic("there should be a flood to inspect")
}

// Runs until a flood has passed, and gives each pier's outcome by reading its gauge at every
// moment.
fn watch_the_gauges(edit world: World) -> Map<Place, Outcome> {
  var least = Map<Place, F32>(), has_passed = false
  loop {
    gauges = survey.gauges_in(world.state.river)
    for gauge in gauges {
      edit low = least.get_or_insert(Place { site: gauge.site, row: gauge.row }, gauge.spare)
      low = min(low, gauge.spare)
    }

    if has_passed {
      return Map.of(least.keys(), place => {
        millimeters = ((least.get(place) else panic("it's a key")) * 1000).round().to_int_clamped()
        centimeters = millimeters / 10 + (if millimeters % 10 >= 5 { 1 } else { 0 })
        stands = gauges.any(gauge => gauge.site == place.site and gauge.row == place.row)
        (place, if stands { Outcome.spared(max(centimeters, 1)) } else { :fell })
      })
    }

    has_passed = step(edit world).any(news => news is :flood_passed(_))
  }
}

test "the inspection lists each pier once, as its gauge read at its worst in that flood alone" {
  set_time_limit(10m)
  var world = new()
  for flood in 1..=2 {
    until_a_flood(edit world)
    expect survey_of(world).inspection?.flood == if flood == 1 { none } else { flood - 1 }
    expect (survey_of(world).inspection?.labels else []).is_empty()

    outcomes = watch_the_gauges(edit world)
    found = inspect(world)
    expect found.flood == flood and found.lines.size == 18 and outcomes.size == 18
    for place, outcome in outcomes {
      expect found.lines.filter(line => line.place == place).map(line => line.outcome) == [outcome]
      expect found.label_of(place) == if outcome == :fell { none } else { outcome }
    }
  }
}

test "a pier that's set since the flood has no label, even on the very same footing" {
  var world = new()
  expect obey(edit world, :set_pier(:island, 28)) is none
  _ = through_a_short_flood(edit world)
  (before, piers) = (inspect(world), copy world.state.river.bridge(:island).piers)
  expect before.label_of(place_at(:island, 38)) == :spared(200)

  expect obey(edit world, :remove_pier(:island, 28)) is none
  expect obey(edit world, :set_pier(:island, 28)) is none
  expect obey(edit world, :space_piers(:ford)) is none
  expect world.state.river.bridge(:island).piers == piers and inspect(world).lines == before.lines
  expect inspect(world).labels == before.lines.filter(line => line.place.site == :ford)
}

test "a pier that the masons replace in the very step that it falls has no label" {
  var world = new()
  _ = through_a_short_flood(edit world)
  nose = prop_up_a_pier(edit world.state.river)
  expect obey(edit world, :lift_rock(nose)) is none
  world.state.masons.wait = 0
  expect step(edit world) == [:fell(:ford)] and world.state.river.bridge(:ford).piers.size == 3
  expect inspect(world).labels.map(line => line.place.row).sorted() == [22, 36]
}

test "a pier that's undermined with no step left before the flood is listed as fallen" {
  var world = new()
  if each(true, false) { set_clock(edit world.state.river, -0.001) }
  nose = prop_up_a_pier(edit world.state.river)
  expect obey(edit world, :lift_rock(nose)) is none
  expect through_a_short_flood(edit world).piers_lost == 1
  lines = in_words(inspect(world).lines)
  expect lines.size == 3 and lines.filter(line => line.ends_with("Fell")) == [lines[0]]
  expect lines[0] == "Miller's Ford 28 m: Fell"
}

test "a pier that falls in the step with which the flood passes is listed as fallen" {
  var world = new()
  expect obey(edit world, :bring_flood) is none
  set_clock(edit world.state.river, weather.flood_seconds - 0.001)

  // This hole stands in for one that the last step's sweep would dig.
  expect world.state.river.has_just_swept()
  push_sand(edit world.state.river, grid.cell_at(45, 29), :upstream, 2200)
  [:fell(:ford), :flood_passed(entry)] = step(edit world) else panic("it should fall as it passes")
  expect entry.piers_lost == 1 and in_words(inspect(world).lines)[0] == "Miller's Ford 28 m: Fell"
}

// ## Trying again

test "a flood that was brought early is tried again from that moment, without the rock tipped in it" {
  set_time_limit(10m)
  var tried = new(), plain = new()
  take_steps(edit tried, 2 * a_second)
  take_steps(edit plain, 2 * a_second)
  expect try_again(edit tried) is none and obey(edit tried, :bring_flood) is none
  take_steps(edit tried, 5 * a_second)
  expect obey(edit tried, :drop_rock(vec2(45.5, 29))) is none and try_again(edit tried) is none
  _ = through_a_flood(edit tried)
  take_steps(edit tried, 13 * a_second)

  expect try_again(edit tried) == 0 and survey_of(tried).is_waiting
  expect tried.state == plain.state

  expect step(edit tried).is_empty() and is_flooding(tried) and not survey_of(tried).is_waiting
  expect obey(edit plain, :bring_flood) is none
  expect through_a_flood(edit tried).0 == Entry { ..through_a_flood(edit plain).0, tries: 2 }
  expect tried.state == plain.state
}

// A flood may come by itself, be brought long before that, or be brought in the very last step.
type Start = by_itself | early | at_the_last

fn start(edit world: World, how: Start) {
  if how != :by_itself { expect obey(edit world, :bring_flood) is none }
}

// The player does `undone` before going back, `work` while the river waits, and then `in_flood`.
data Attempt { undone: Turns, is_reloaded: Bool, work: Turns, is_asked_for: Bool, in_flood: Turns }
type Attempts = List<Attempt> where 1 <= it.size <= 3

test "trying again ends as if only the orders that weren't undone had been given" (
  how: Start,
  attempts: Attempts,
) {
  set_time_limit(10m)
  var tried = new(), plain = new()
  if how != :early {
    set_clock(edit tried.state.river, -0.01)
    set_clock(edit plain.state.river, -0.01)
  }

  start(edit tried, how)
  var entry = through_a_short_flood(edit tried)
  for attempt in attempts {
    _ = play(edit tried, attempt.undone.filter(turn => turn != :flood))
    expect try_again(edit tried) == 0
    if attempt.is_reloaded {
      tried = (reopen(save_of(tried, [])) else panic("it's readable")).0
    }

    work = attempt.work.filter(turn => turn is :click(_, _, _) | :give_masons(_))
    expect play(edit tried, work) == play(edit plain, work)
    expect tried.state == plain.state
    expect survey_of(tried).is_waiting
    if attempt.is_asked_for { expect obey(edit tried, :bring_flood) is none }
    entry = through_a_short_flood(edit tried, meanwhile: attempt.in_flood)
  }

  start(edit plain, how)
  only = through_a_short_flood(edit plain, meanwhile: attempts[attempts.size - 1].in_flood)
  expect only.tries == 1 and entry == Entry { ..only, tries: attempts.size + 1 }
  expect tried.state == plain.state
}

test "going back again while the river waits undoes the work since, and isn't another try" {
  var world = new()
  _ = through_a_short_flood(edit world)
  expect try_again(edit world) == 0
  (before, found) = (copy world.state.river, inspect(world))
  expect obey(edit world, :remove_pier(:ford, 29)) is none and inspect(world).labels.size == 2
  expect try_again(edit world) == 0 and world.state.river == before and inspect(world) == found
  expect through_a_short_flood(edit world).tries == 2
}

test "a fall at low water is in the next flood's row at each try, and not in its inspection" {
  set_time_limit(10m)
  var world = new()
  _ = through_a_short_flood(edit world)
  nose = prop_up_a_pier(edit world.state.river)
  expect obey(edit world, :lift_rock(nose)) is none and step(edit world) == [:fell(:ford)]
  expect obey(edit world, :space_piers(:narrows)) is none
  for tries in 1..=2 {
    expect obey(edit world, :bring_flood) is none
    entry = through_a_flood(edit world).0
    fallen = inspect(world).lines.count(line => line.outcome == :fell)
    expect (entry.flood, entry.tries) == (2, tries) and fallen > 0
    expect entry.piers_lost == fallen + 1 and try_again(edit world) == 1
  }
}

test "a save in the first layout has no tries, and gets them from the next flood to begin" {
  var old_game = new()
  entries = [through_a_short_flood(edit old_game)]
  is_in_a_flood = each(false, true)
  if is_in_a_flood { expect obey(edit old_game, :bring_flood) is none }
  var opened = reopen(in_first_layout(save_of(old_game, entries))) else panic("it should open")
  expect opened.1 == entries and entries[0].tries == 1
  edit world = opened.0
  expect world.state == old_game.state

  if is_in_a_flood { expect through_a_short_flood(edit world).tries == 1 }
  expect survey_of(world).inspection is none and try_again(edit world) is none
  entry = through_a_short_flood(edit world)
  expect entry.tries == 1 and inspect(world).flood == entry.flood
  expect try_again(edit world) == entry.flood - 1
}

// ## The layer's views

// The crossings that are nearest to the cells in which "Change" has a color.
fn changed_crossings(world: World) -> List<Crossing> {
  numbers = ground_texels(world, :change)
  var sites = Set<Crossing>()
  for cell in 0..grid.cell_count {
    if numbers[cell * 4 + 3].abs() >= 0.2 { sites.add(crossing.nearest(F32(grid.column_of(cell)))) }
  }

  Crossing.all.filter(site => sites.has(site))
}

test "the layer's change shows where the rock of each try sent the digging" {
  set_time_limit(15m)
  var world = new()
  expect offered(world) == [:all_floods]
  _ = through_a_flood(edit world)
  expect offered(world) == [:all_floods, :latest_flood] and try_again(edit world) == 0
  _ = through_a_flood(edit world)
  expect offered(world) == LayerView.all and changed_crossings(world).is_empty()
  expect shown(world, :all_floods, 365, 33).to_fixed(1) == "2.8"

  // The try that was left is still shown, though the lasting layer has gone back.
  expect try_again(edit world) == 0 and shown(world, :all_floods, 365, 33) < 0.5
  guard_pier(edit world, :crooked, 38)
  take_steps(edit world, 20 * a_second)
  expect shown(world, :latest_flood, 365, 33).to_fixed(1) == "2.8"
  _ = through_a_flood(edit world)
  expect shown(world, :change, 365, 33).to_fixed(1) == "-3.0"
  expect shown(world, :change, 373, 37).to_fixed(1) == "2.3"
  expect changed_crossings(world) == [:crooked] and shown(world, :all_floods, 365, 33) < 0.5

  (left, reopened) = (ground_texels(world, :change), reopen(save_of(world, [])))
  expect reopened is some((again, _)) and ground_texels(again, :change) == left
  expect try_again(edit world) == 0 and shown(world, :change, 373, 37).to_fixed(1) == "2.3"
  guard_pier(edit world, :bend, 34)
  guard_pier(edit world, :narrows, 20)
  _ = through_a_flood(edit world)
  expect changed_crossings(world) == [:bend, :narrows]

  expect obey(edit world, :bring_flood) is none
  expect changed_crossings(world) == [:bend, :narrows] and offered(world) == LayerView.all
  _ = through_a_short_flood(edit world)
  expect offered(world) == [:all_floods, :latest_flood]
}
