import ./model/bed { Grain }
import ./model/grid
import ./model/river { with_bridges }
import ./survey { Gauge }

pub fn sample() -> Save {
  Save { river: with_bridges([:ford]), masons: Masons {}, book: Logbook(), entries: [] }
}

// A save with more grains in one cell than it was written with, and a checksum that's right.
pub fn with_more_grains(save: Save, grain: Grain, more: u8) -> List<u8> {
  var counts = copy save.river.bed.layer(grain).counts, body = bytes.encode(save)
  at = body.find_bytes(bytes.encode(counts)) else panic("a save has each layer's counts")
  counts[grid.cell_at(20, 28)] += more
  for k, byte in bytes.encode(counts) { body[at + k] = byte }
  concat([crc.crc32(0, body).le_bytes(), body])
}

test "a save with one grain more than its ledger allows is refused" {
  grain = each(Grain.all)
  save = sample()
  expect with_more_grains(save, grain, 0) == write(save) and read(write(save)) is not none
  expect read(with_more_grains(save, grain, 1)) is none
}

test "a save that's cut short, or has a bit flipped anywhere, is refused" (place: u32, bit: u8) {
  set_time_limit(3m)
  var saved = write(sample())
  at = place % saved.size
  expect read(saved[..at]) is none and read(saved[..saved.size - 1 - at]) is none
  saved[at] ^= u8(1) << (bit % 8)
  expect read(saved) is none
}

// Players may still have saves in these older layouts. The first has nothing to inspect or try
// again.
data FirstEntry { flood: Int, crest: F32, bridges_open: Int, piers_lost: Int, closest_call: Gauge? }
data FirstSave { river: River, masons: Masons, book: Logbook, entries: List<FirstEntry> }
FirstSave is Bytes

// The same game, with only what the first layout holds.
pub fn in_first_layout(saved: [u8]) -> List<u8> {
  save = read(saved) else panic("the save should be readable")
  entries = save.entries.map(entry => FirstEntry {
    flood: entry.flood,
    crest: entry.crest,
    bridges_open: entry.bridges_open,
    piers_lost: entry.piers_lost,
    closest_call: entry.closest_call,
  })

  body =
    bytes.encode(FirstSave { river: save.river, masons: save.masons, book: save.book, entries })
  concat([crc.crc32(0, body).le_bytes(), body])
}

// The second has no loads on their way.
data SecondBrink { river: River, masons: Masons, book: Logbook, onset: Onset }

data SecondSave {
  river: River,
  masons: Masons,
  book: Logbook,
  entries: List<Entry>,
  inspector: Inspector = Inspector(),
  brink: SecondBrink? = none,
  waiting: Onset? = none,
}

SecondSave is Bytes

test "a save in the second layout opens with no loads on the way, and can still go back" {
  Save { river, masons, book, entries, .. } = sample()
  brink = SecondBrink { river, masons, book, onset: :brought }
  body = bytes.encode(SecondSave { river, masons, book, entries, brink, waiting: :brought })
  save = read(concat([crc.crc32(0, body).le_bytes(), body])) else panic("it should open")
  expect save.river == river and save.loads.is_empty() and save.waiting == :brought
  expect save.brink == Brink { river, masons, book, onset: :brought, loads: [] }
}
