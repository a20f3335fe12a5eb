// Replaces a file that has pieces in every zone of a full drive, with as many bytes as fit beside
// it. So every zone is reclaimed during the one call, and the old file is moved out of each.

import zonefiles { Usage, Volume }
import zonefiles/drive { Drive, Geometry }
import ../bench/hollow { HollowDrive }

fn is_replaced(piece_size: Size) -> Bool {
  piece = List.filled(piece_size, u8(7))
  now = Moment.epoch()
  with Drive = HollowDrive(Geometry { zone_count: 4096, zone_size: 256 << 10, max_open: 5 }) {
    var volume = Volume.format()
    capacity = volume.usage().capacity
    for detector in 0..4 { volume.create("raw/{detector}", "", :days, now) }
    for i in 0..capacity / piece.size { volume.append("raw/{i % 4}", piece, now) }
    volume.delete("raw/0", now)

    bytes = List.filled(capacity - volume.usage().live, u8(9))
    old_size = volume.info("raw/1", now)?.size else panic("it was created")
    start = Clock.monotonic()
    volume.replace("raw/1", bytes, :days, now)
    Console.print("{Clock.monotonic() - start} {volume.counters()}")

    expected = Usage { files: 3, live: capacity - old_size, capacity }
    volume.usage() == expected and Volume.mount().usage() == expected
  }
}

// The second size doesn't divide a zone, so the write has to take the room that copying leaves.
fn main() -> u8 {
  if is_replaced(16 << 10) and is_replaced(17_000) { 0 } else { 1 }
}
