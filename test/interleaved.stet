// Four detectors append in turn until a terabyte is full, which makes eight million extents. Then
// one's file is deleted, and the space that it leaves in every zone has to be reclaimed.

import zonefiles { Volume }
import zonefiles/drive { Drive }
import ../bench/hollow { HollowDrive }

fn main() -> u8 {
  bytes = List.filled(128 << 10, u8(7))
  now = Moment.epoch()
  with Drive = HollowDrive.terabyte(5) {
    var volume = Volume.format()
    appends = volume.usage().capacity / bytes.size
    for detector in 0..4 { volume.create("raw/{detector}", "", :days, now) }
    for i in 0..appends { volume.append("raw/{i % 4}", bytes, now) }

    volume.delete("raw/0", now)
    for _ in 0..appends / 4 { volume.append("raw/1", bytes, now) }

    usage = Volume.mount().usage()
    Console.print("{usage} {volume.counters()}")
    if usage.live == usage.capacity and usage == volume.usage() { 0 } else { 1 }
  }
}
