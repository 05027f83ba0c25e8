// A saved game, and the bytes in which it's kept.
import bytes { Bytes }
import crc
import ./brink { Brink, Onset }
import ./county { Masons }
import ./haulage { Load }
import ./inspection { Inspector }
import ./logbook { Entry, Logbook }
import ./model/river { River }
import ./state { State }

// All that decides how a game goes on, and the ledger's rows. Reading one tests the claims of every
// type in it, so its grains add up.
pub data Save {
  state: State,
  entries: List<Entry>,
  inspector: Inspector = Inspector(),
  brink: Brink? = none,
  waiting: Onset? = none,
} where state.is_consistent() and (waiting?.suits(state.river.weather) else true)

Save is Bytes {
  is_saved = true
  version = 2

  fn upgrade(take old: SaveV1) -> Save {
    SaveV1 { river, masons, book, entries, inspector, brink, waiting, loads } = take old
    state = State { river, masons, book, loads }
    Save { state, entries, inspector, brink: brink.map(upgrade_brink), waiting }
  }
}

// A checksum comes first, since no claim would notice damage to the water or the weather.
pub fn write(save: Save) -> List<u8> {
  claim identical(read(result), save)

  body = bytes.encode(save)
  var saved = List<u8>()
  saved.put_le32(crc.crc32(0, body))
  saved.extend(body)
  saved
}

pub fn read(saved: [u8]) -> Save? {
  checksum = try saved.le32(0)
  if checksum != crc.crc32(0, saved[4..]) { return none }
  bytes.try_decode<Save>(saved[4..])
}

// ## Older saves
// These have a State's fields in place of the State. Players may still have them, so leave their
// types as they are. The fields with defaults came later, and the oldest saves lack them.

data SaveV1 {
  river: River,
  masons: Masons,
  book: Logbook,
  entries: List<Entry>,
  inspector: Inspector = Inspector(),
  brink: BrinkV1? = none,
  waiting: Onset? = none,
  loads: List<Load> = [],
}
  where book.floods_seen == river.weather.floods_past
    and (waiting?.suits(river.weather) else true)
    and haulage.boulders_in(loads) <= river.bed.yard

SaveV1 is Bytes

data BrinkV1 { river: River, masons: Masons, book: Logbook, onset: Onset, loads: List<Load> = [] }
  where book.floods_seen == river.weather.floods_past
    and onset.suits(river.weather)
    and haulage.boulders_in(loads) <= river.bed.yard

fn upgrade_brink(take old: BrinkV1) -> Brink {
  BrinkV1 { river, masons, book, onset, loads } = take old
  Brink { state: State { river, masons, book, loads }, onset }
}
