import ./water { sheet }

const pier = Pier { row: 28, footing: -2000 }
const nose = cell_at(Crossing.ford.column - 3, 28)

fn around_a_pier(water: Water, dug: F32 = 0, cover: F32 = 0) -> List<Strength> {
  var pull = Pull(water)
  pull.add_pier(:ford, pier, water, _ => dug, _ => cover)
  pull.strengths()
}

fn strength_in(water: Water) -> Strength { Pull(water).strengths()[nose] }

test "in open water, the strength is the speed in centimeters a second" {
  expect strength_in(sheet(2, 0.5)) == 50 and strength_in(sheet(0.15, 2.5)) == 250
  expect strength_in(sheet(2, -2.5)) == 250 and strength_in(sheet(2, 30)) == 2000
  expect strength_in(sheet(2, F32.nan())) == 0
}

test "water that's still or too shallow pulls at nothing, even beside a pier or a boulder" {
  water = each(sheet(2, 0), sheet(0.149, 3), sheet(0, 3))
  var pull = Pull(water)
  pull.add_pier(:ford, pier, water, _ => 0, _ => 0)
  pull.add_rock(nose, 1, water)
  expect pull.strengths().all(strength => strength == 0)
}

test "a pier's whirl is strongest at its nose, and dies away in slow water or a deep hole" {
  strengths = around_a_pier(sheet(3, 3))
  expect 650 < strengths[nose] < 710 and strengths.all(strength => strength < 710)
  expect strengths[nose + 12] < 310 and strengths[nose + 20] == 300
  expect around_a_pier(sheet(3, 0.75)).all(strength => strength == 75)
  expect around_a_pier(sheet(3, 1.25))[nose] > 135
  expect around_a_pier(sheet(3, 3), dug: 7).all(strength => strength == 300)
}

test "an apron of rock moves the whirl from a pier's nose to both sides of its tail" {
  (bare, paved) = (around_a_pier(sheet(3, 3)), around_a_pier(sheet(3, 3), cover: 1))
  (north, south) = (cell_at(Crossing.ford.column + 6, 24), cell_at(Crossing.ford.column + 6, 31))
  expect paved[nose] < 320 and bare[north] < 320
  expect paved[north] > 900 and paved[south] == paved[north]
}

test "bare rock throws the flow at the cells beside it and behind it, and at no others" {
  water = sheet(3, 4)
  var pull = Pull(water)
  pull.add_rock(cell_at(20, 20), 1, water)
  strengths = pull.strengths()
  expect grid.cells_within(20, 19, 3, 3).map(cell => strengths[cell])
    == [423, 416, 400, 400, 423, 416, 423, 416, 400]
  expect strengths.count(strength => strength != 400) == 6
}
