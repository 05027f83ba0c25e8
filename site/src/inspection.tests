// An inspector who has seen two tries, which dug each of these cells by so many millimeters.
pub fn having_seen(river: River, digs: [(Cell, Int, Int)]) -> Inspector {
  var first = Inspector()
  first.begin(river)
  var earlier = first.under_way else panic("it has begun")
  var latest = Trial { ..earlier, number: 2 }
  for (cell, at_first, at_last) in digs {
    earlier.deepest[cell] -= at_first
    latest.deepest[cell] -= at_last
  }

  Inspector { latest, earlier }
}

// Each line, much as the page gives it.
pub fn in_words(lines: [Line]) -> List<Text> {
  lines.map(line => "{line.place.site.title} {line.place.meters()} m: {line.outcome.text()}")
}

test outcome_of {
  -1   => :fell
  0    => :spared(1)
  14   => :spared(1)
  15   => :spared(2)
  484  => :spared(48)
  485  => :spared(49)
  2100 => :spared(210)
}

// A try that left each of these piers so many millimeters, in one cell.
fn leaving(spares: [(Crossing, PierRow, Int)], number: Int = 1) -> Trial {
  var deepest = List.filled(grid.cell_count, Level(9000))
  for (site, row, spare) in spares { deepest[cell_at(site.column - 3, row + 1)] = spare - 2000 }
  bridges = Crossing.all.map(site => Bridge {
    site,
    piers: spares.filter(it => it.0 == site).map(it => Pier { row: it.1, footing: -2000 }),
  })

  Trial { flood: 1, number, bridges, deepest }
}

test "the fallen come first, then the closest calls, and ties as shown go upstream and north" {
  latest = leaving([
    (:ford, 22, 504), (:ford, 29, 495), (:ford, 36, 0), (:bend, 18, 496), (:bend, 26, -1),
    (:island, 17, 494), (:sands, 19, -5), (:sands, 28, -900),
  ])

  expect in_words(Inspector { latest }.report()?.lines else []) == [
    "Heron Bend 34 m: Fell", "Long Sands 18 m: Fell", "Long Sands 36 m: Fell",
    "Miller's Ford 42 m: 1 cm", "Willow Island 16 m: 49 cm", "Miller's Ford 14 m: 50 cm",
    "Miller's Ford 28 m: 50 cm", "Heron Bend 18 m: 50 cm",
  ]
}

test "a flood with no piers has an inspection with no lines" {
  expect Inspector().report() is none
  expect Inspector { latest: leaving([]) }.report()
    == Inspection { flood: 1, tries: 1, lines: [], labels: [] }
}

test "a line has the try before's outcome just if a pier stood in that very place" {
  earlier = leaving([(:ford, 22, -3), (:ford, 29, 700), (:ford, 36, 90), (:bend, 23, 500)])
  latest =
    leaving([(:ford, 22, 100), (:ford, 30, 200), (:ford, 36, 300), (:sands, 23, 400)], number: 2)
  lines = Inspector { latest, earlier }.report()?.lines else []
  expect lines.map(line => line.before) == [some(Outcome.fell), none, some(Outcome.spared(9)), none]
}
