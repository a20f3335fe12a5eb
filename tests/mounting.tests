// A mount clears up, and leaves the copying and the early closing about as they'd be without it.

import random
import zonefiles { Counters, Lifetime, OpenZone, Volume }
import zonefiles/drive { Drive, Geometry }
import zonefiles/simulated { SimulatedDrive }
import ../bench/common { add_up }
import ./helpers { OpenLimit, changes_sent, force_checkpoint, is_erased, pattern, start }

test "a mount erases an open zone that holds nothing live, and changes nothing else" {
  with Drive = SimulatedDrive(Geometry { zone_count: 8, zone_size: 4096, max_open: 3 }) {
    var volume = Volume.format()
    volume.create("a", pattern(100), :days, start)
    volume.delete("a", start)
    expect volume.open_zones() == [OpenZone { zone: 2, class: :days, room: 3996 }]
    expect volume.counters().written == 100

    sent = changes_sent()
    volume = Volume.mount()
    expect is_erased(2) and changes_sent() == sent + 1
    expect volume.open_zones().is_empty() and volume.counters() == Counters {}
    _ = Volume.mount()
    expect changes_sent() == sent + 1
  }
}

// Adds a Volume's counters to the total, and mounts the drive again.
fn remount(edit volume: Volume, edit total: Counters) {
  total = add_up(total, volume.counters())
  volume = Volume.mount()
}

// Runs jobs an hour apart, each with its own mount, and returns their counters.
fn run_jobs(max_open: Size, jobs: Size, folders: [(Str, Lifetime)]) -> Counters {
  with Drive = SimulatedDrive(Geometry { zone_count: 64, zone_size: 1 << 20, max_open }) {
    var volume = Volume.format(), total = Counters {}
    bytes = List.filled(10_000, u8(7))
    for n in 0..jobs {
      now = start + 1h * n
      remount(edit volume, edit total)
      for (folder, hint) in folders { volume.create("{folder}/{n}", bytes, hint, now) }
      volume.create("tmp/a", bytes, :minutes, now)
      volume.delete("tmp/a", now)
      for (folder, age) in [("raw", 48), ("reco", 200)] {
        if n >= age and folders.any(it => it.0 == folder) {
          volume.delete("{folder}/{n - age}", now)
        }
      }
    }

    remount(edit volume, edit total)
    total
  }
}

test "jobs that each mount the drive and delete their scratch file copy nothing" {
  set_time_limit(120s)
  total = run_jobs(3, 1000, [("raw", :days), ("summary", :years)])
  expect total.written == 30_000_000 and total.copied == 0 and total.closed_early <= 3
}

test "they copy nothing with five classes and five open zones either" {
  set_time_limit(120s)
  total =
    run_jobs(5, 500, [("raw", :days), ("reco", :weeks), ("cal", :months), ("summary", :years)])
  expect total.written == 25_000_000 and total.copied == 0 and total.closed_early <= 3
}

const zone_size = 512

// A write makes a file if there's none, and otherwise appends to it.
type Call = write(Text, Int, Lifetime) | replace(Text, Int) | delete(Text) | checkpoint

data Outcome { counters: Counters, open: List<(Lifetime, Int)> }

// Runs the jobs on a new drive, perhaps with a mount after each.
fn outcome_of(jobs: [List<Call>], max_open: OpenLimit, data_zones: Size, mounts: Bool) -> Outcome {
  with Drive = SimulatedDrive(Geometry { zone_count: 64 + data_zones, zone_size, max_open }) {
    var volume = Volume.format(32), counters = Counters {}
    for job in jobs {
      for call in job { make(call, edit volume) }
      if mounts { remount(edit volume, edit counters) }
    }

    remount(edit volume, edit counters)
    Outcome { counters, open: volume.open_zones().map(it => (it.class, Int(it.room))) }
  }
}

fn make(call: Call, edit volume: Volume) {
  match call {
    :write(path, size, hint) => {
      bytes = List.filled(size, u8(7))
      volume.append(path, bytes, start) catch :missing { volume.create(path, bytes, hint, start) }
    }
    :replace(path, size) => volume.replace(path, List.filled(size, 7), :minutes, start)
    :delete(path) => volume.delete(path, start)
    :checkpoint => force_checkpoint(edit volume)
  }
}

// With no deletions, a mount has nothing to erase. The long writes let classes go idle.
test "mounts change nothing about which classes share, or which zones are closed early" (
  max_open: OpenLimit,
  seed: u32,
) {
  set_time_limit(120s)
  var rng = random.new(seed), jobs = List<List<Call>>()
  for number in 0..24 {
    class = Lifetime.all[rng.below(6)]
    size = rng.below(if number % 6 == 2 { 40 * zone_size } else { zone_size })
    jobs.push([:write("{class}/{rng.below(2)}", size, class)])
  }

  jobs[rng.below(24)].push(:checkpoint)
  expect outcome_of(jobs, max_open, 200, true) == outcome_of(jobs, max_open, 200, false)
}

// The one open zone always has the latest file, so a mount has nothing to erase here either.
test "mounts change nothing about which zones are reclaimed" (seed: u32) {
  set_time_limit(120s)
  var rng = random.new(seed), jobs = List<List<Call>>()
  for job in 0..8 {
    names =
      List.filled_by(if job == 0 { 28 } else { 6 }, it => if job == 0 { it } else { rng.below(28) })
    jobs.push(names.map(it => :replace("{it}", zone_size / 4)))
  }

  jobs[rng.below(8)].push(:checkpoint)
  expect outcome_of(jobs, 3, 9, true) == outcome_of(jobs, 3, 9, false)
}

// Each job writes the same classes, and deletes some of its files. A mount then erases their zones.
test "a job that's run again and again closes no more zones early with a mount each time" (
  max_open: OpenLimit,
  seed: u32,
) {
  set_time_limit(120s)
  var rng = random.new(seed), classes = copy Lifetime.all[..]
  rng.shuffle(edit classes)
  files = classes.first_items(max_open).map(it => (it, rng.between(1, 128), rng.chance(0.4)))
  jobs = List.filled_by(12, number => {
    var calls = List<Call>(), deletions = List<Call>()
    for at, (class, size, is_scratch) in files {
      // A scratch file's folder is new each time, so that its hint isn't corrected.
      path = if is_scratch { "{Char('a' + u8(number))}/{at}" } else { "{at}" }
      calls.push(:write(path, size, class))
      if is_scratch { deletions.push(:delete(path)) }
    }

    calls + deletions
  })

  (with_mounts, without) =
    (outcome_of(jobs, max_open, 32, true), outcome_of(jobs, max_open, 32, false))
  expect with_mounts.counters.closed_early <= without.counters.closed_early
  expect with_mounts.counters.copied == 0
}
