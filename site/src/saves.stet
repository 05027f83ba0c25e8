// A saved game, and the bytes in which it's kept.
import bytes { Bytes }
import crc
import ./brink { Brink, Onset }
import ./county { Masons }
import ./haulage { Load }
import ./inspection { Inspector }
import ./logbook { Entry, Logbook }
import ./model/river { River }

// All that decides how a game goes on, and the ledger's rows. Reading one tests the claims of every
// type in it, so its grains add up.
pub data Save {
  river: River,
  masons: Masons,
  book: Logbook,
  entries: List<Entry>,
  inspector: Inspector = Inspector(),
  brink: Brink? = none,
  waiting: Onset? = none,
  loads: List<Load> = [],
}
  where book.floods_seen == river.weather.floods_past
    and (waiting?.suits(river.weather) else true)
    and haulage.boulders_in(loads) <= river.bed.yard

Save is Bytes

// A checksum comes first, since no claim would notice damage to the water or the weather.
pub fn write(save: Save) -> List<u8> {
  claim identical(read(result), save)

  body = bytes.encode(save)
  var saved = List<u8>()
  saved.put_le32(crc.crc32(0, body))
  saved.extend(body)
  saved
}

pub fn read(saved: [u8]) -> Save? {
  checksum = try saved.le32(0)
  if checksum != crc.crc32(0, saved[4..]) { return none }
  bytes.try_decode<Save>(saved[4..])
}
