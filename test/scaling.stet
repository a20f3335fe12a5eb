// The same work on a drive that's 16 times as large should take about 16 times as long, however the
// bytes are shared among files and classes. If a call's time grew with the drive, it would be 256.

import zonefiles { Lifetime, Volume }
import zonefiles/drive { Drive, Geometry }
import ../bench/hollow { HollowDrive }

const write_size = 128 << 10
const writes_per_zone = 64
const small_zone_count = 256
const growth = 16

// This leaves room for the processor's caches, which only the small drive fits in.
const most_slowdown = 6 * growth

// Files are written in turn. Without a `file_count`, each write makes a file.
data Workload { file_count: Size?, class_count: Size }

type Stage = fill | refill | mount | read | delete

fn Workload.write(self, edit volume: Volume, number: Int, bytes: [u8]) {
  file = if @file_count is some(count) { number % count } else { number }
  volume.append("raw/{file}", bytes, Moment.epoch()) catch :missing {
    volume.create("raw/{file}", bytes, Lifetime.all[file % @class_count], Moment.epoch())
  }
}

// Fills a drive, deletes every fourth file and fills it again. Returns how long each Stage took.
fn Workload.run(self, zone_count: Size) -> List<Duration> {
  shape = Geometry { zone_count, zone_size: writes_per_zone * write_size, max_open: 5 }
  with Drive = HollowDrive(shape) {
    var volume = Volume.format(), bytes = List.filled(write_size, u8(7)), writes = 0
    Stage.all.map(stage => {
      start = Clock.monotonic()
      match stage {
        :fill | :refill => {
          for at, path in volume.list() {
            if at % 4 == 0 { volume.delete(path, Moment.epoch()) }
          }

          while volume.usage().live < volume.usage().capacity / 100 * 95 {
            @write(edit volume, writes, bytes)
            writes += 1
          }
        }
        :mount => volume = Volume.mount()
        :read => for path in volume.list() {
          var offset = 0
          while volume.read_at(path, offset, edit bytes) > 0 { offset += write_size }
        }
        :delete => for path in volume.list() { volume.delete(path, Moment.epoch()) }
      }

      Clock.monotonic() - start
    })
  }
}

// A busy machine can slow any run, so a stage only counts as slow if it is in all of them.
fn Workload.slow_stages(self) -> List<Stage> {
  var slow = copy Stage.all[..]
  for _ in 0..4 {
    (small, large) = (@run(small_zone_count), @run(growth * small_zone_count))
    Console.print("{self}: {small}, then {large}")
    slow.retain(stage => large[Int(stage)] > small[Int(stage)] * most_slowdown + 20ms)
    if slow.is_empty() { break }
  }

  slow
}

fn main() -> u8 {
  var status: u8 = 0
  for file_count in [some(4), some(16), none] {
    for class_count in [1, 6] {
      for stage in (Workload { file_count, class_count }).slow_stages() {
        Console.print("too slow: {stage}")
        status = 1
      }
    }
  }

  status
}
