test "a flood reaches the upstream edge first, and has left the whole river when it ends" {
  var weather = Weather {}
  expect weather.stage(0) == low_stage and weather.phase(0) == :calm

  weather.bring_flood()
  expect not weather.step(9)
  expect weather.stage(0).is_near(3.2, 0.001) and weather.stage(460) == low_stage
  expect weather.phase(0) == :cresting and weather.phase(460) == :rising

  expect not weather.step(flood_seconds - 9.01)
  expect weather.stage(460).is_near(low_stage, 0.01) and weather.phase(460) == :ebbing
  expect weather.step(0.02)
  expect weather.floods_past == 1 and not weather.is_flooding() and weather.crest() == 3.6
}

test "asking for a flood doesn't restart one that has begun" {
  var weather = Weather { clock: 12 }
  weather.bring_flood()
  expect weather.clock == 12
}

test "no flood is higher than five meters" (floods_past: u32) {
  expect 3 < Weather { floods_past }.crest() <= 5
}

test "the first seven floods are the same in every game, and the later ones vary" {
  crests = List.filled_by(400, floods_past => Weather { floods_past }.crest())
  expect crests[..7] == [3.2, 3.6, 3.4, 4, 3.8, 4.3, 4.8]
  expect crests[7..].all(crest => 3.5 <= crest <= 5)
  expect crests[7..].any(crest => crest < 3.6) and crests[7..].any(crest => crest > 4.99)
}

test "a flood comes every 93 seconds" {
  var weather = Weather {}, passed_at = List<Int>()
  for second in 1..=300 {
    if weather.step(1) { passed_at.push(second) }
  }

  expect passed_at == [78, 171, 264] and weather.floods_past == 3
}
