// For the page's tests: saves of games that would take too long to reach by playing.
import random
import ../model/crossing { Crossing }
import ../model/river { River }
import ../world {
  guard_pier, near_the_end, new, obey, save_of, through_a_flood, through_a_short_flood, try_again,
  world_of,
}

// The save of a game with all the piers that there's room for, whose first flood has had two tries.
pub fn tried_twice() -> List<u8> {
  var river = River()
  for site in Crossing.all {
    for row in site.north..site.south { river.set_pier(site, row) }
  }

  var world = world_of(river)
  _ = through_a_short_flood(edit world)
  expect try_again(edit world) == 0
  entry = through_a_short_flood(edit world)
  save_of(world, [entry])
}

// The save of a game that has just had a flood, with hundreds of boulders in its yard and on the
// way.
pub fn well_stocked() -> List<u8> {
  var world = new()
  for _ in 0..9 { _ = through_a_short_flood(edit world) }
  near_the_end(edit world)
  for _ in 0..15 { guard_pier(edit world, :ford, 42) }
  entry = through_a_flood(edit world).0
  save_of(world, [entry])
}

// The save of a game with all its even piers, in which this flood has a few steps to go.
pub fn about_to_pass(flood: Int) -> List<u8> {
  var world = new()
  for site in Crossing.all { expect obey(edit world, :space_piers(site)) is none }
  entries = List.filled_by(flood - 1, _ => through_a_short_flood(edit world))
  near_the_end(edit world)
  save_of(world, entries)
}

// The save of a game that has had a flood, whose piers are uneven and at least so many rows apart.
pub fn unevenly_built(least_gap: Int) -> List<u8> {
  var river = River(), rng = random.new(u64(least_gap))
  for site in Crossing.all {
    var row = site.north + 4 + rng.below(2)
    while row < site.south {
      river.set_pier(site, row)
      row += least_gap + [0, 0, 1, 5][rng.below(4)]
    }
  }

  var world = world_of(river)
  entry = through_a_short_flood(edit world)
  save_of(world, [entry])
}
