import shading { vec2 }
import ./inspection { having_seen }
import ./model/bed { Grain }
import ./model/crossing { Crossing }
import ./model/grid
import ./model/river { with_bridges }
import ./survey { Gauge }

// A save of a new game, with piers at just these crossings.
pub fn sample(sites: [Crossing] = [:ford]) -> Save {
  Save { state: State { river: with_bridges(sites) }, entries: [] }
}

fn with_checksum(body: [u8]) -> List<u8> { concat([crc.crc32(0, body).le_bytes(), body]) }

// A save with more grains in one cell than it was written with, and a checksum that's right.
pub fn with_more_grains(save: Save, grain: Grain, more: u8) -> List<u8> {
  var counts = copy save.state.river.bed.layer(grain).counts, body = bytes.encode(save)
  at = body.find_bytes(bytes.encode(counts)) else panic("a save has each layer's counts")
  counts[grid.cell_at(20, 28)] += more
  for k, byte in bytes.encode(counts) { body[at + k] = byte }
  with_checksum(body)
}

test "a save with one grain more than its ledger allows is refused" {
  grain = each(Grain.all)
  save = sample()
  expect with_more_grains(save, grain, 0) == write(save) and read(write(save)) is not none
  expect read(with_more_grains(save, grain, 1)) is none
}

test "a save that's cut short, or has a bit flipped anywhere, is refused" (place: u32, bit: u8) {
  set_time_limit(3m)
  var saved = write(sample())
  at = place % saved.size
  expect read(saved[..at]) is none and read(saved[..saved.size - 1 - at]) is none
  saved[at] ^= u8(1) << (bit % 8)
  expect read(saved) is none
}

// Players may still have saves in these older layouts. The first has nothing to inspect or try
// again.
data FirstEntry { flood: Int, crest: F32, bridges_open: Int, piers_lost: Int, closest_call: Gauge? }
data FirstSave { river: River, masons: Masons, book: Logbook, entries: List<FirstEntry> }
FirstSave is Bytes

// The same game, with only what the first layout holds.
pub fn in_first_layout(saved: [u8]) -> List<u8> {
  save = read(saved) else panic("the save should be readable")
  entries = save.entries.map(entry => FirstEntry {
    flood: entry.flood,
    crest: entry.crest,
    bridges_open: entry.bridges_open,
    piers_lost: entry.piers_lost,
    closest_call: entry.closest_call,
  })

  State { river, masons, book, .. } = save.state
  with_checksum(bytes.encode(FirstSave { river, masons, book, entries }))
}

// The second has no loads on their way.
data SecondBrink { river: River, masons: Masons, book: Logbook, onset: Onset }

data SecondSave {
  river: River,
  masons: Masons,
  book: Logbook,
  entries: List<Entry>,
  inspector: Inspector = Inspector(),
  brink: SecondBrink? = none,
  waiting: Onset? = none,
}

SecondSave is Bytes

test "a save in the second layout opens with no loads on the way, and can still go back" {
  state = sample().state
  State { river, masons, book, .. } = state
  brink = SecondBrink { river, masons, book, onset: :brought }
  body = bytes.encode(SecondSave { river, masons, book, entries: [], brink, waiting: :brought })
  save = read(with_checksum(body)) else panic("it should open")
  expect save.state == state and save.state.loads.is_empty() and save.waiting == :brought
  expect save.brink == Brink { state, onset: :brought }
}

// The third is the last without a State.
test "a save in the third layout opens with all that it held, and its brink has its own state" {
  now = State {
    river: with_bridges([:ford, :bend]),
    masons: Masons { are_hired: false },
    loads: [Load { at: vec2(45, 29), boulders: 12 }],
  }

  then = State {
    river: with_bridges([:ford]),
    masons: Masons { wait: 3 },
    loads: [Load { at: vec2(109, 18), boulders: 5, steps_left: 7 }],
  }

  entries = [Entry { flood: 1, crest: 3.2, bridges_open: 4, piers_lost: 3, closest_call: none }]
  inspector = having_seen(now.river, [(grid.cell_at(20, 28), 100, 200)])
  body = bytes.encode(SaveV1 {
    river: now.river,
    masons: now.masons,
    book: now.book,
    entries,
    inspector,
    brink: BrinkV1 {
      river: then.river,
      masons: then.masons,
      book: then.book,
      onset: :brought,
      loads: then.loads,
    },
    waiting: :brought,
    loads: now.loads,
  })

  brink = Brink { state: then, onset: :brought }
  expect read(with_checksum(body))
    == Save { state: now, entries, inspector, brink, waiting: :brought }
}
