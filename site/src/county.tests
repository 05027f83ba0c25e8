import ./model/bridge { PierRow }
import ./model/crossing { Crossing }
import ./model/river { with_bridges }

// Lets the masons work while the river is held at low water.
fn build(edit river: River, seconds: u8) {
  var masons = Masons {}
  for _ in 0..Int(seconds) * 60 {
    if masons.step(river) is some(:set_pier(site, row)) { expect river.set_pier(site, row) }
  }
}

test "wherever the player's first pier is, all seven bridges open before the first flood" {
  set_time_limit(3m)
  untouched = with_bridges([:ford])
  var places = 0
  for site in Crossing.all[1..] {
    for row in site.north..site.south {
      if not untouched.bridge(site).has_room_at(row) { continue }
      var river = copy untouched
      river.set_pier(site, row)
      build(edit river, 29)
      expect river.bridges.all(standing => standing.is_open())
      places += 1
    }
  }

  expect places == 132
}

// The fewest piers that would open a bridge, going as far as the deck can reach each time.
fn piers_lacking(site: Crossing, rows: [Int]) -> Int {
  var count = 0, support: Int = site.north
  for next in rows.sorted() + [Int(site.south)] {
    while next - support > site.deck.longest_span {
      support += site.deck.longest_span
      count += 1
    }

    support = next
  }

  count
}

type Place = Int where 13 <= it <= 43
type Places = List<Place> where it.size <= 6

test "the masons use their even places that have room, and then as few more piers as will do" (
  site: Crossing,
  places: Places,
) {
  set_time_limit(3m)
  var river = with_bridges(Crossing.all.filter(other => other != site))
  for row in places { river.set_pier(site, row) }
  players = copy river.bridge(site).piers

  var rows = players.map(pier => Int(pier.row))
  for row in bridge.even_rows(site) {
    if piers_lacking(site, rows) > 0 and rows.all(other => (other - row).abs() > 3) {
      rows.push(row)
    }
  }

  build(edit river, 44)
  built = river.bridge(site)
  expect built.is_open() and players.all(pier => built.piers.has(pier))
  expect rows.all(row => built.piers.any(pier => pier.row == row))
  expect built.piers.size == rows.size + piers_lacking(site, rows)
}
