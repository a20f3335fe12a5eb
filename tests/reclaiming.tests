// Which zones are erased or copied to make room, and how copying splits a file.

import zonefiles { Counters, Lifetime, OpenZone, Volume }
import zonefiles/drive { Drive, Geometry, ZoneBytes, ZoneId }
import zonefiles/simulated { SimulatedDrive }
import ./helpers { is_erased, pattern, start }

// Two zones are the journal's and one is in reserve, so files have five.
with Drive = SimulatedDrive(Geometry { zone_count: 8, zone_size: 4096, max_open: 3 })

// Notes the zone and the size of each read.
type ReadLog { reads: List<(Int, Int)> = [] }

ReadLog is Drive {
  forward geometry, report, write, close, erase

  fn read(edit self, zone: ZoneId, offset: ZoneBytes, edit out: [u8]) -> Drive.read {
    @reads.push((zone, out.size))
    Drive.read(zone, offset, edit out)
  }
}

// Returns the zone and the size of each piece of a file. Each takes one read of the drive.
fn pieces(volume: Volume, path: Str) -> List<(Int, Int)> {
  var log = ReadLog {}
  with Drive = edit log { _ = volume.read(path) }
  log.reads
}

test "a zone is erased when its last file is deleted, and not before" {
  var volume = Volume.format()
  volume.create("a", pattern(4000), :hours, start)
  volume.create("kept", pattern(10), :years, start)
  volume.create("b", pattern(96), :hours, start)
  volume.delete("a", start)
  expect Drive.erase_count == 0
  volume.delete("b", start)
  expect Drive.erase_count == 1 and volume.read("kept") == pattern(10)
}

test "an old zone is copied before a young one that's a little emptier" {
  var volume = Volume.format()
  for i in 0..20 { volume.create("{i}", pattern(1024, i), :days, start) }
  for i in [0, 16, 17] { volume.delete("{i}", start) }
  volume.create("new", "x", :days, start)
  expect volume.counters().copied == 3 * 1024
}

test "a zone that's much emptier is copied before an older one" {
  var volume = Volume.format()
  for i in 0..20 { volume.create("{i}", pattern(1024, i), :days, start) }
  for i in [0, 4, 5, 6, 8, 9] { volume.delete("{i}", start) }
  volume.create("new", pattern(2000), :days, start)
  expect volume.counters().copied == 1024

  volume = Volume.mount()
  for i in [1, 7, 10, 19] { expect volume.read("{i}") == pattern(1024, i) }
}

test "every byte of the capacity can be used, even what was deleted from open zones" {
  var volume = Volume.format()
  for i in 0..12 {
    volume.create("{i}", pattern(1500, i), Lifetime.all[i % 6], start)
  }

  for i in 0..12 by 2 { volume.delete("{i}", start) }
  free = volume.usage().capacity - volume.usage().live
  expect volume.create("rest", pattern(free + 1), :days, start) fails :full
  volume.create("rest", pattern(free), :days, start)
  expect volume.read("rest") == pattern(free)
  for i in 1..12 by 2 { expect volume.read("{i}") == pattern(1500, i) }
}

test "an extent that's larger than the copying buffer moves whole" {
  zone_size = 3 << 20
  with Drive = SimulatedDrive(Geometry { zone_count: 4, zone_size, max_open: 2 }) {
    var volume = Volume.format()
    kept = pattern((2 << 20) + 5)
    volume.create("gone", List.filled(zone_size - kept.size, 0), :days, start)
    volume.create("kept", kept, :days, start)
    volume.delete("gone", start)
    volume.create("new", "x", :days, start)
    expect volume.counters().copied == kept.size and Volume.mount().read("kept") == kept
  }
}

test "a read that fails while a zone is being copied loses nothing" {
  var volume = Volume.format()
  for i in 0..20 { volume.create("{i}", pattern(1024, i), :days, start) }
  volume.delete("0", start)
  Drive.read.answer_next(:failed)
  expect volume.create("new", "x", :days, start) fails :drive_failed
  expect volume.list() fails :drive_failed

  volume = Volume.mount()
  volume.create("new", "x", :days, start)
  for i in 1..20 { expect volume.read("{i}") == pattern(1024, i) }
}

// Files have three zones. Zone 4 is open for days with 1,096 bytes free, and holds 2,000 deleted
// ones. Zone 5 is full, and zone 6 is open for years with 192 bytes free.
fn volume_with_no_empty_zone() -> Volume {
  var volume = Volume.format(2)
  volume.create("a", pattern(2000), :days, start)
  volume.create("k", pattern(1000, 1), :days, start)
  volume.create("x", pattern(600, 2), :years, start)
  volume.create("y", pattern(7400, 3), :years, start)
  volume.delete("a", start)
  volume
}

test "a write that spills fills its own class's zone, though that's the best one to reclaim" {
  with Drive = SimulatedDrive(Geometry { zone_count: 6, zone_size: 4096, max_open: 3 }) {
    var volume = Volume.format()
    volume.create("a", pattern(2000), :days, start)
    volume.create("k", pattern(1000), :days, start)
    volume.create("y", pattern(8000), :years, start)
    volume.delete("a", start)
    volume.create("n", pattern(1100), :days, start + 240h)
    expect pieces(volume, "n") == [(2, 1096), (4, 4)] and volume.counters().copied == 0
  }
}

test "an append that spills fills its own class's zone too" {
  var volume = volume_with_no_empty_zone()
  volume.append("k", pattern(1100), start)
  expect pieces(volume, "k") == [(4, 2096), (6, 4)] and volume.counters().copied == 0
}

test "another zone is reclaimed rather than the one that the write has just joined" {
  var volume = volume_with_no_empty_zone()
  volume.delete("x", start)
  volume.create("n", pattern(1500), :days, start + 240h)
  expect pieces(volume, "n") == [(4, 1096), (7, 404)] and volume.counters().copied == 4096 - 600
}

test "if only the zone that it joined can make room, a write's bytes move first" {
  var volume = volume_with_no_empty_zone()
  volume.create("n", pattern(1500), :days, start + 240h)
  expect pieces(volume, "n") == [(7, 1096), (7, 404)]
  expect volume.open_zones().map(it => (Int(it.zone), it.class)) == [(7, :days)]

  volume = Volume.mount()
  expect volume.read("n") == pattern(1500) and volume.read("k") == pattern(1000, 1)
}

test "a zone isn't taken for empty when its only live bytes are those of the write under way" {
  var volume = volume_with_no_empty_zone()
  volume.delete("k", start)
  bytes = pattern(each(1100, 1500, 4288))
  volume.create("n", bytes, :days, start)
  expect Volume.mount().read("n") == bytes
}

// Files have three zones. Zone 4 has nothing live but "k", and zone 6 is open for days with this
// much room.
fn volume_to_copy_in(k_size: Int, room: Int) -> Volume {
  var volume = Volume.format(2)
  for (path, size) in [("k", k_size), ("gone", 4096 - k_size), ("x", 4096), ("y", 4096 - room)] {
    volume.create(path, pattern(size), :days, start)
  }

  volume.delete("gone", start)
  volume
}

fn pieces_after_copying(room: Int, padding: Size) -> List<(Int, Int)> {
  var volume = volume_to_copy_in(1000, room)
  volume.create("p".repeat(padding), "", :days, start)
  volume.create("n", pattern(2000), :minutes, start)
  expect volume.counters().copied == 1000 and Volume.mount().read("k") == pattern(1000)
  pieces(volume, "k")
}

test "copying only splits a piece into parts of a sixteenth of a zone or more" {
  expect pieces_after_copying(1000, 1) == [(6, 1000)]
  expect pieces_after_copying(999, 1) == [(6, 744), (7, 256)]
  expect pieces_after_copying(256, 1) == [(6, 256), (7, 744)]
  expect pieces_after_copying(255, 1) == [(7, 1000)]
}

test "copying may close its own class's zone while that has room, and closed_early doesn't count it" {
  var volume = volume_to_copy_in(1000, 255)
  expect volume.open_zones() == [OpenZone { zone: 6, class: :days, room: 255 }]
  volume.create("n", pattern(2000), :minutes, start)
  expect volume.counters() == Counters { written: 14_033, copied: 1000, closed_early: 0 }
  expect volume.open_zones() == [OpenZone { zone: 7, class: :days, room: 1096 }]
}

test "copying splits no piece if that could take the catalog past half full" {
  padding = 2048 - 3 * (64 + 1 + 32) - 64 - 32
  expect pieces_after_copying(500, padding) == [(6, 500), (7, 500)]
  expect pieces_after_copying(500, padding + 1) == [(7, 1000)]
}

test "a write takes the room that copying can't use, rather than lose most of what it would gain" {
  var volume = volume_to_copy_in(3700, 200)
  volume.create("m", pattern(150, 1), :minutes, start)
  expect pieces(volume, "m") == [(6, 150)] and volume.counters().copied == 0

  // The 50 bytes that are left are given up for now, and reclaimed when they're needed.
  volume.create("n", pattern(396, 2), :minutes, start)
  expect pieces(volume, "k") == [(7, 3700)] and pieces(volume, "n") == [(7, 396)]
  volume.create("o", pattern(50, 3), :minutes, start)
  expect volume.usage().live == volume.usage().capacity
}

// Zone 2 is so old and has so little in it that it's reclaimed before zone 6, which is open.
test "a zone that copying closes is erased if it holds nothing live" {
  var volume = Volume.format(1)
  for (path, size) in [("k", 2), ("gone", 4094), ("x", 3 * 4096), ("y", 4095)] {
    volume.create(path, pattern(size), :days, start)
  }

  for path in ["gone", "y"] { volume.delete(path, start) }
  volume.create("n", pattern(2000), :minutes, start)
  expect pieces(volume, "k") == [(7, 2)] and is_erased(6)
}
