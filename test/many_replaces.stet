// Replaces small tables in turn, on two drives that are all but full of files which nobody touches.

import random
import zonefiles { Volume }
import zonefiles/drive { Drive, Geometry }
import zonefiles/simulated { SimulatedDrive }

const table_size = 3000

fn run(zone_size: Int, pairs: Size, raw_size: Size, replaces: Size) {
  var rng = random.new(1)
  noise = rng.bytes(raw_size + replaces)
  now = Moment.epoch()
  with Drive = SimulatedDrive(Geometry { zone_count: 64, zone_size, max_open: 5 }) {
    var volume = Volume.format()
    for n in 0..pairs {
      volume.create("raw/{n}", noise[n..n + raw_size], :days, now)
      volume.create("cal/{n}", noise[..table_size], :days, now)
    }

    for round in 0..replaces {
      volume.replace("cal/{round % pairs}", noise[round..round + table_size], :days, now)
    }

    Console.print("{volume.counters()}")
    volume = Volume.mount()
    for n in 0..pairs {
      last = replaces - pairs + n
      is_right = volume.read("raw/{n}") == noise[n..n + raw_size]
        and volume.read("cal/{n}") == noise[last..last + table_size]
      if not is_right { panic("each file reads as it was last written") }
    }
  }
}

fn main() {
  run(64 << 10, 50, 76_000, 20_000)
  run(1 << 20, 2000, 28_000, 400_000)
}
