import ./bed { Move, flow_of }

// Sand lies five meters deep here, with its surface at level 0.
fn sandy_bed() -> Bed {
  Bed(
    List.filled(grid.cell_count, -5000),
    List.filled(grid.cell_count, 5000),
    List.filled(grid.cell_count, 0),
  )
}

fn dig(edit ground: Bed, from: Cell, count: u16) {
  ground.wash([Move { grain: :sand, from, heading: :upstream, count }], flow_of(100))
}

test "a pier stands while the bed is level with its footing, and falls a millimeter later" {
  var ground = sandy_bed(), bridge = Bridge(:ford)
  bridge.set_pier(22, ground)
  bridge.set_pier(29, ground)
  nose = cell_at(Crossing.ford.column - 3, 22)

  dig(edit ground, nose, u16(Crossing.ford.footing))
  expect bridge.topple_undermined(ground).is_empty()

  dig(edit ground, nose, 1)
  expect bridge.topple_undermined(ground) == [Pier { row: 22, footing: -Crossing.ford.footing }]
  expect bridge.piers.map(pier => pier.row) == [29]
}

test "a deep hole that doesn't touch a pier leaves it standing" {
  var ground = sandy_bed(), bridge = Bridge(:ford)
  bridge.set_pier(22, ground)
  column = Crossing.ford.column
  for (x, y) in [(column - 4, 22), (column + 3, 22), (column, 19), (column, 24)] {
    dig(edit ground, cell_at(x, y), 5000)
  }

  expect bridge.topple_undermined(ground).is_empty()
}

test "a pier can't crowd another, or an abutment" {
  var bridge = Bridge(:ford)
  ground = sandy_bed()
  tries = [18, 40, 30, 27, 33, 26, 19, 39].map(row => bridge.set_pier(row, ground))
  expect tries == [false, false, true, false, false, true, true, true]
  expect bridge.piers.map(pier => pier.row) == [19, 26, 30, 39]
  expect bridge.spans().map(span => span.has_deck) == [true, true, true, false, true]
}

test "even piers open a bridge, and it needs every one of them" {
  site = each(Crossing.all)
  var bridge = Bridge(site)
  ground = sandy_bed()
  for row in even_rows(site) { expect bridge.set_pier(row, ground) }
  expect bridge.is_open()

  for row in even_rows(site) {
    var broken = copy bridge
    broken.remove_pier(row)
    expect not broken.is_open()
  }
}

type Place = Int where 9 <= it <= 47
type Work = set(Place) | remove(Place)

test "a bridge is open just when no stretch without a support is too long for its deck" (
  site: Crossing,
  jobs: List<Work>,
) {
  var bridge = Bridge(site), supports = Set.of([Int(site.north), Int(site.south)])
  ground = sandy_bed()
  for job in even_rows(site).map(row => Work.set(row)) + jobs {
    match job {
      :set(row) => {
        fits = site.north < row < site.south and supports.all(other => (other - row).abs() > 3)
        expect bridge.set_pier(row, ground) == fits
        if fits { supports.add(row) }
      }
      :remove(row) => {
        bridge.remove_pier(row)
        if site.north < row < site.south { _ = supports.swap_remove(row) }
      }
    }

    var stretch = 0, longest = 0
    for row in site.north + 1..=site.south {
      stretch += 1
      longest = max(longest, stretch)
      if supports.has(row) { stretch = 0 }
    }

    expect bridge.is_open() == (longest <= site.deck.longest_span)
    expect bridge.piers.size == supports.size - 2
  }
}

test "a hole in any cell that touches a pier brings it down" {
  (x, y) = (Crossing.ford.column + each(-3..3), each(20..24))
  var ground = sandy_bed(), bridge = Bridge(:ford)
  bridge.set_pier(22, ground)
  dig(edit ground, cell_at(x, y), 2101)
  expect not bridge.is_sound(ground) and bridge.topple_undermined(ground).size == 1
}
