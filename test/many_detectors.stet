// Thirty-two detectors append in turn until a terabyte is full, so each file is in every zone. A
// quarter of the files are deleted, and their space is reclaimed. A mount then has to replay those
// moves, which are fewer than the appends, so it should take not much longer than it did before.

import zonefiles { Volume }
import zonefiles/drive { Drive }
import ../bench/hollow { HollowDrive }

const detectors = 32

fn time_to_mount() -> Duration {
  start = Clock.monotonic()
  _ = Volume.mount()
  Clock.monotonic() - start
}

fn main() -> u8 {
  bytes = List.filled(1 << 20, u8(7))
  now = Moment.epoch()
  with Drive = HollowDrive.terabyte(5) {
    var volume = Volume.format()
    appends = volume.usage().capacity / bytes.size
    for detector in 0..detectors { volume.create("raw/{detector}", "", :days, now) }
    for i in 0..appends { volume.append("raw/{i % detectors}", bytes, now) }
    before = time_to_mount()

    volume = Volume.mount()
    for detector in 0..detectors by 4 { volume.delete("raw/{detector}", now) }
    for _ in 0..appends / 4 { volume.append("raw/1", bytes, now) }
    after = time_to_mount()

    Console.print("a mount took {before} before reclaiming, and {after} after")
    if after < 20 * before { 0 } else { 1 }
  }
}
