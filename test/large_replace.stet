// Replaces a file that has pieces in every zone of a full drive, with as many bytes as fit beside
// it. So every zone is reclaimed during the one call, and the old file is moved out of each.

import zonefiles { Usage, Volume }
import zonefiles/drive { Drive, Geometry }
import ../bench/hollow { HollowDrive }

fn main() -> u8 {
  piece = List.filled(16 << 10, u8(7))
  now = Moment.epoch()
  with Drive = HollowDrive(Geometry { zone_count: 4096, zone_size: 256 << 10, max_open: 5 }) {
    var volume = Volume.format()
    capacity = volume.usage().capacity
    for detector in 0..4 { volume.create("raw/{detector}", "", :days, now) }
    for i in 0..capacity / piece.size { volume.append("raw/{i % 4}", piece, now) }
    volume.delete("raw/0", now)

    bytes = List.filled(capacity / 4, u8(9))
    start = Clock.monotonic()
    volume.replace("raw/1", bytes, :days, now)
    Console.print("{Clock.monotonic() - start} {volume.counters()}")

    expected = Usage { files: 3, live: capacity / 4 * 3, capacity }
    if volume.usage() == expected and Volume.mount().usage() == expected { 0 } else { 1 }
  }
}
