import ./model/river { with_bridges }

test "a flood's entry counts what stood and what fell, and remembers the closest call" {
  set_time_limit(3m)
  var valley = with_bridges([:ford, :narrows, :shingle]), book = Logbook(), news = List<News>()
  var least_spare: F32 = 99
  valley.bring_flood()
  for _ in 0..60 * 50 {
    collapses = valley.step()
    news.append(book.watch(valley, collapses, 1))
    for gauge in survey.gauges_in(valley) {
      if gauge.site != :narrows { least_spare = min(least_spare, gauge.spare) }
    }
  }

  [:fell(:narrows), :flood_passed(entry)] = news else panic("the news was {news.size} items long")
  expect (entry.flood, entry.crest, entry.bridges_open, entry.piers_lost) == (1, 3.2, 2, 1)
  expect entry.closest_call?.spare == least_spare and entry.closest_call?.site == :ford
}

test "a summary gives the closest call only if a pier is left" {
  entry = Entry { flood: 2, crest: 3.6, bridges_open: 0, piers_lost: 3, closest_call: none }
  expect entry.summary() == "Flood 2 has passed. No bridge stood."
  closest_call = Gauge { site: :bend, row: 18, footing: -2, spare: 0.31 }
  expect Entry { ..entry, bridges_open: 7, closest_call }.summary()
    == "Flood 2 has passed. All seven bridges stood! Unseen, the river dug to within 31 cm of a footing at Heron Bend."
}

test fall_notice {
  [:bend]                        => "A pier has fallen at Heron Bend."
  [:bend, :bend]                 => "Piers have fallen at Heron Bend."
  [:sands, :ford, :sands, :bend] => "Piers have fallen at Miller's Ford, Heron Bend and Long Sands."
}

test "the score counts each bridge once for each flood" {
  entry = Entry { flood: 1, crest: 3, bridges_open: 4, piers_lost: 2, closest_call: none }
  expect score([entry, Entry { ..entry, bridges_open: 7 }])
    == "Your bridges have stood 11 times out of 14."
}
