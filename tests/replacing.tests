// `replace` deletes a file and creates another at its path, in one change.

import random
import zonefiles { Evidence, Explanation, FileInfo, Lifetime, Usage, Volume }
import zonefiles/drive { Drive, Geometry }
import zonefiles/simulated { Progress, SimulatedDrive }
import ./helpers { OpenLimit, counts, force_checkpoint, is_erased, pattern, start }

const capacity = 20_480

// Files have zones 2 to 7, less one in reserve. The catalog holds 2,048 bytes.
with Drive = SimulatedDrive(Geometry { zone_count: 8, zone_size: 4096, max_open: 3 })

test "it creates a file that's missing, and gives one that's there new bytes, hint and time" {
  var volume = Volume.format(1)
  volume.replace("cal/a", "beam", :days, start)
  expect volume.read("cal/a") == "beam".bytes

  now = start + 2h
  volume.replace("cal/a", "on", :weeks, now)
  if each(false, true) { volume = Volume.mount() }
  expect volume.read("cal/a") == "on".bytes
  expect volume.info("cal/a", now)
    == FileInfo { size: 2, created: now, hint: :weeks, lifetime: :weeks }
  expect volume.usage() == Usage { files: 1, live: 2, capacity }
  expect volume.create("cal/a", "x", :days, now) fails :exists
}

test "a file can be replaced with no bytes, and its neighbor is left alone" {
  var volume = Volume.format(1)
  volume.create("a", pattern(100, 1), :days, start)
  volume.create("b", pattern(100, 2), :days, start)
  volume.replace("a", "", :days, start)
  expect volume.list() == ["a", "b"] and volume.usage() == Usage { files: 2, live: 100, capacity }

  volume.append("a", "x", start)
  expect volume.read("a") == "x".bytes and volume.read("b") == pattern(100, 2)
}

test "the new file's class goes by the history from before the old one was deleted" {
  var volume = Volume.format(1)
  for minute in 0..=5 {
    now = start + 1m * minute
    volume.replace("cal/a", "", :years, now)
    expect volume.info("cal/a", now)?.lifetime == if minute < 5 { :years } else { :minutes }
  }

  expect volume.explain("cal/a", :years, start + 5m) == Explanation {
    lifetime: :minutes,
    decided_by: :folder,
    series: none,
    in_series: Evidence {},
    in_folder: Evidence { deleted: counts(5, :minutes), living: counts(1, :minutes) },
  }
}

test "the old file counts where it was created and by its own hint, and the new one by its path" {
  var volume = Volume.format(1)
  volume.create("incoming/run-1/a", "", :days, start)
  volume.rename("incoming/run-1/a", "raw/run-7/a")
  now = start + 30h
  volume.replace("raw/run-7/a", "", :years, now)

  if each(false, true) { force_checkpoint(edit volume) }
  if each(false, true) { volume = Volume.mount() }
  (why, evidence) = each(
    (volume.explain("incoming/run-1/a", :days, now), Evidence { deleted: counts(1, :days) }),
    (volume.explain("raw/run-7/a", :years, now), Evidence { living: counts(1, :minutes) }),
    (volume.explain("raw/run-7/a", :days, now), Evidence {}),
  )
  expect why.in_folder == evidence and why.in_series == evidence
}

test "the old file's zones are erased before the call returns" {
  var volume = Volume.format(1)
  volume.create("a", pattern(8192), :days, start)
  expect not is_erased(2) and not is_erased(3)

  volume.replace("a", pattern(100), :days, start)
  expect is_erased(2) and is_erased(3)
  expect volume.usage() == Usage { files: 1, live: 100, capacity }
  expect volume.counters().written == 8292 and volume.counters().copied == 0
}

// Both of the old file's zones have to be reclaimed, and its copies fill the reserve, zone 7.
test "a zone that the old file was copied to during the call is erased too" {
  var volume = Volume.format(1)
  for (path, size) in [("x", 1096), ("a", 6000), ("y", 1096), ("b", 3 * 4096)] {
    volume.create(path, pattern(size), :days, start)
  }

  for path in ["x", "y"] { volume.delete(path, start) }
  volume.replace("a", pattern(2000, 1), :days, start)
  expect volume.counters().copied == 6000 and is_erased(7)
  expect Volume.mount().read("a") == pattern(2000, 1)
}

test "a file can be replaced again and again, with no copying" {
  var volume = Volume.format(1)
  for round in 0..1000 { volume.replace("a", pattern(3000, round), :minutes, start) }
  expect volume.counters().copied == 0

  volume = Volume.mount()
  expect volume.read("a") == pattern(3000, 999)
  expect volume.explain("a", :minutes, start).in_folder
    == Evidence { deleted: counts(54, :minutes), living: counts(1, :minutes) }
}

test "a file that fills the catalog can be replaced" {
  var volume = Volume.format(1)
  path = "p".repeat(1984)
  volume.create(path, "", :days, start)
  volume.replace(path, "", :years, start)

  volume = Volume.mount()
  expect volume.info(path, start)?.hint == :years
  expect volume.replace(path, "x", :days, start) fails :catalog_full
  volume.delete(path, start)
  expect volume.list().is_empty()
}

test "it fails as create does" {
  var volume = Volume.format(1)
  expect volume.replace("a//b", "", :days, start) fails :bad_path
  expect volume.replace("a", pattern(capacity + 1), :days, start) fails :full
  volume.replace("a", pattern(capacity), :days, start)

  Drive.cut_power_after(0, :nothing)
  expect volume.delete("a", start) fails :drive_failed
  Drive.restore_power()
  for path in ["a", "b", "a//b"] {
    expect volume.replace(path, "", :days, start) fails :drive_failed
  }

  volume = Volume.mount()
  volume.replace("a", "", :days, start)
}

test "the new bytes have to fit beside the old ones" {
  var volume = Volume.format(1)
  volume.create("a", pattern(12_000), :days, start)
  (written, why) = (Drive.bytes_written, volume.explain("a", :days, start))
  expect volume.replace("a", pattern(capacity - 12_000 + 1, 1), :days, start) fails :full
  expect volume.read("a") == pattern(12_000) and volume.explain("a", :days, start) == why
  expect Drive.bytes_written == written

  volume.replace("a", pattern(capacity - 12_000, 1), :days, start)
  expect Volume.mount().read("a") == pattern(capacity - 12_000, 1)
}

// The name leaves room for the three pieces that the write is counted as, and no more.
test "the old file's pieces make room in the catalog for the new one's" {
  var volume = Volume.format(1)
  path = "p".repeat(2048 - 64 - 3 * 32)
  for round in 0..20 { volume.replace(path, pattern(3000, round), :days, start) }
  expect Volume.mount().read(path) == pattern(3000, 19)
}

// All that a replace of "a" could change.
data State { a: List<u8>, b: List<u8>, info: FileInfo?, why: Explanation }

fn state_of(volume: Volume) -> State {
  State {
    a: volume.read("a"),
    b: volume.read("b"),
    info: volume.info("a", start),
    why: volume.explain("a", :days, start),
  }
}

// The old file has all of one zone and part of another, which has to be reclaimed for the new one.
test "a power cut at any point leaves the old file or the new one, each counted once" {
  var volume = Volume.format(1)
  volume.create("a", pattern(5000), :days, start)
  volume.create("gone", pattern(3192), :days, start)
  volume.create("b", pattern(3 * 4096, 1), :days, start)
  volume.delete("gone", start)
  before = state_of(volume)

  // It copies, saves the move, erases, writes, saves the new file and erases.
  (changes, progress) = (each(0..6), each(Progress.all))
  Drive.cut_power_after(changes, progress)
  expect volume.replace("a", pattern(3000, 2), :days, start + 1m) fails :drive_failed
  Drive.restore_power()

  volume = Volume.mount()
  if changes < 4 or (changes == 4 and progress is not :everything) {
    expect state_of(volume) == before
    volume.replace("a", pattern(3000, 2), :days, start + 1m)
  }

  after = state_of(Volume.mount())
  expect after.a == pattern(3000, 2) and after.b == before.b and after.info?.created == start + 1m
  expect after.why.in_folder
    == Evidence { deleted: counts(2, :minutes), living: counts(2, :minutes) }
  expect is_erased(2) and Drive.violations.is_empty()
}

// The raw files are copied again and again, though no call names them.
test "tables that were created among other files can be replaced any number of times" {
  set_time_limit(120s)
  var volume = Volume.format(1)
  for n in 0..4 {
    volume.create("raw/{n}", pattern(1500, n), :days, start)
    volume.create("cal/{n}", pattern(2600, n), :days, start)
  }

  fresh = pattern(2600 + 20_000)
  for round in 0..20_000 {
    volume.replace("cal/{round % 4}", fresh[round..round + 2600], :days, start)
  }

  volume = Volume.mount()
  expect volume.usage() == Usage { files: 8, live: 16_400, capacity }
  for n in 0..4 {
    expect volume.read("raw/{n}") == pattern(1500, n)
    expect volume.read("cal/{n}") == pattern(2600, 19_996 + n)
  }
}

// Files fill 70% of the drive or more, up to the last byte that leaves room for a replace. The
// catalog holds 1,536 bytes, and starts about half free.
test "replacing files is never refused, whatever their sizes and classes" (
  max_open: OpenLimit,
  seed: u32,
) {
  set_time_limit(120s)
  var rng = random.new(seed)
  shape = Geometry { zone_count: 6 + rng.between(4, 8), zone_size: 1024, max_open }
  with Drive = SimulatedDrive(shape) {
    var volume = Volume.format(3)
    weights = List.filled_by(6, _ => rng.between(1, 100))
    total = volume.usage().capacity * rng.between(70, 100) / 100
    sizes = weights.map(it => total * it / (weights.sum() + max(weights[1], weights[4])))
    hints = sizes.map(_ => Lifetime.all[rng.below(6)])
    for n, size in sizes { volume.create("{n}", pattern(size, n), hints[n], start) }

    tables = [pattern(sizes[1], 1), pattern(sizes[4], 4)]
    for round in 0..500 {
      at = rng.below(2)
      volume.replace("{1 + 3 * at}", tables[at], hints[1 + 3 * at], start + 10m * round)
    }

    volume = Volume.mount()
    for n, size in sizes { expect volume.read("{n}") == pattern(size, n) }
  }
}

// No two of the raw files fit in a zone, so gathering them takes splits.
test "files that nobody touches end up together, and are then left alone" {
  with Drive = SimulatedDrive(Geometry { zone_count: 24, zone_size: 4096, max_open: 5 }) {
    var volume = Volume.format(4), copied = 0
    for n in 0..12 {
      volume.create("raw/{n}", pattern(2700), :days, start)
      volume.create("cal/{n}", pattern(1200), :days, start)
    }

    for round in 0..1000 {
      volume.replace("cal/{round % 12}", pattern(1200), :days, start)
      if round == 500 { copied = volume.counters().copied }
    }

    expect 0 < copied and volume.counters().copied == copied
  }
}
