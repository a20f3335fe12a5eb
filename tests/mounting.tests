// Mounting between calls leaves the copying and the early closing about as they'd be without.

import zonefiles { Counters, Lifetime, Volume }
import zonefiles/drive { Drive, Geometry }
import zonefiles/simulated { SimulatedDrive }

const start = Moment.epoch()

// Adds a Volume's counters to the total, and mounts the drive again.
fn remount(edit volume: Volume, edit total: Counters) {
  total.written += volume.counters().written
  total.copied += volume.counters().copied
  total.closed_early += volume.counters().closed_early
  volume = Volume.mount()
}

// Runs jobs an hour apart, each with its own mount, and returns their counters.
fn run_jobs(max_open: Size, jobs: Size, folders: [(Str, Lifetime)]) -> Counters {
  with Drive = SimulatedDrive(Geometry { zone_count: 64, zone_size: 1 << 20, max_open }) {
    var volume = Volume.format(), total = Counters {}
    bytes = List.filled(10_000, u8(7))
    for n in 0..jobs {
      now = start + 1h * n
      remount(edit volume, edit total)
      for (folder, hint) in folders { volume.create("{folder}/{n}", bytes, hint, now) }
      volume.create("tmp/a", bytes, :minutes, now)
      volume.delete("tmp/a", now)
      for (folder, age) in [("raw", 48), ("reco", 200)] {
        if n >= age and folders.any(it => it.0 == folder) {
          volume.delete("{folder}/{n - age}", now)
        }
      }
    }

    remount(edit volume, edit total)
    total
  }
}

test "jobs that each mount the drive and delete their scratch file copy nothing" {
  set_time_limit(120s)
  total = run_jobs(3, 1000, [("raw", :days), ("summary", :years)])
  expect total.written == 30_000_000 and total.copied == 0 and total.closed_early <= 3
}

test "they copy nothing with five classes and five open zones either" {
  set_time_limit(120s)
  total =
    run_jobs(5, 500, [("raw", :days), ("reco", :weeks), ("cal", :months), ("summary", :years)])
  expect total.written == 25_000_000 and total.copied == 0 and total.closed_early <= 3
}
