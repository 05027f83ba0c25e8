import ./grid { cell_at }

test "every bridge runs from one high bank to the other, over deep sand" {
  bed = first_bed()
  for site in Crossing.all {
    expect bed.level(cell_at(site.column, site.north - 1)) > 7000
    expect bed.level(cell_at(site.column, site.south)) > 7000
    under = List.filled_by(site.south - site.north, k => cell_at(site.column, site.north + k))
    expect under.any(cell => bed.level(cell) < 300 and bed.count(:sand, cell) > site.footing + 2000)
  }
}

test "the valley's sides are high, and have nothing to wash away" {
  bed = first_bed()
  for column in 0..grid.columns {
    for cell in [cell_at(column, 0), cell_at(column, grid.rows - 1)] {
      expect bed.level(cell) > 6500 and bed.count(:sand, cell) == 0
    }
  }
}
