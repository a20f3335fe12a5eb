import ./bench/common { in_letters }
import ./drive { Drive, Geometry }
import ./simulated { SimulatedDrive }
import ./tests/helpers { pattern, start }

// Two zones are the journal's and one is in reserve, so files have five.
with Drive = SimulatedDrive(Geometry { zone_count: 8, zone_size: 4096, max_open: 3 })

test "files are created, appended to, listed and deleted, and are there after a mount" {
  var volume = Volume.format()
  volume.create("raw/b", "beam", :years, start)
  volume.create("raw/a", "", :days, start)
  volume.create("rawer", "x", :days, start)
  volume.append("raw/b", " on", start)
  volume.delete("rawer", start)

  if each(false, true) { volume = Volume.mount() }
  expect volume.list() == ["raw/a", "raw/b"] and volume.list("raw/b") == ["raw/b"]
  expect volume.read("raw/b") == "beam on".bytes and volume.read("raw/a").is_empty()
  expect volume.info("raw/b", start)
    == FileInfo { size: 7, created: start, hint: :years, lifetime: :years }
  expect volume.info("rawer", start) is none
  expect volume.usage() == Usage { files: 2, live: 7, capacity: 5 * 4096 }
}

test "any part of a file that spans zones can be read" {
  var volume = Volume.format(), out = [u8(0); 5000]
  bytes = pattern(10_000)
  volume.create("big", bytes, :days, start)
  offset = each(0, 1, 4095, 4096, 8191, 9999, 10_000, 1 << 56)
  size = volume.read_at("big", offset, edit out)
  expect out[..size] == bytes[min(offset, 10_000)..].first_items(5000)
}

test "a call that's refused writes nothing" {
  var volume = Volume.format()
  volume.create("a", "1", :days, start)
  written = Drive.bytes_written
  expect volume.create("a", "2", :days, start) fails :exists
  expect volume.create("/b", "2", :days, start) fails :bad_path
  expect volume.create("b", pattern(5 * 4096), :days, start) fails :full
  expect volume.create("b".repeat(4096), "", :days, start) fails :catalog_full
  expect volume.append("b", "2", start) fails :missing
  expect volume.delete("b", start) fails :missing
  expect volume.read("b") fails :missing
  expect volume.rename("a", "b/") fails :bad_path
  expect volume.rename("a", "b".repeat(4096)) fails :catalog_full
  expect Drive.bytes_written == written and volume.list() == ["a"]
}

test "a drive has to be formatted, and to have room for a journal" {
  expect Volume.mount() fails :not_formatted
  expect Volume.format(each(0, 4, 1 << 56)) fails :unsuitable_drive
  with Drive = SimulatedDrive(Geometry { zone_count: 8, zone_size: 4096, max_open: 1 }) {
    expect Volume.format() fails :unsuitable_drive
  }
}

test "formatting again forgets the files" {
  var volume = Volume.format()
  volume.create("a", pattern(9000), :days, start)
  _ = Volume.format(2)
  expect Volume.mount().usage() == Usage { files: 0, live: 0, capacity: 3 * 4096 }
}

test "a zone is erased when its last file is deleted, and not before" {
  var volume = Volume.format()
  volume.create("a", pattern(4000), :hours, start)
  volume.create("kept", pattern(10), :years, start)
  volume.create("b", pattern(96), :hours, start)
  volume.delete("a", start)
  expect Drive.erase_count == 0
  volume.delete("b", start)
  expect Drive.erase_count == 1 and volume.read("kept") == pattern(10)
}

test "a folder's deletions correct its later hints, even after a mount" {
  var volume = Volume.format()
  for i in 0..each(4, 200) {
    volume.create("temp/{i}", "", :years, start)
    volume.delete("temp/{i}", start + 5m)
  }

  volume = Volume.mount()
  volume.create("temp/new", "t", :years, start)
  volume.create("raw/new", "r", :years, start)
  expect volume.info("temp/new", start)?.lifetime == :minutes
  expect volume.open_zones().map(it => it.class) == [:minutes, :years]
}

test "a mount doesn't change how a history fades, after files were renamed out of its folder" {
  var volume = Volume.format()
  for i in 0..20 { volume.create("incoming/{i}", "", :years, start) }
  is_old_version = each(false, true)
  for i in 1..20 {
    if is_old_version {
      volume.commit(:rehomed(i, "raw/{i}"))
    } else {
      volume.rename("incoming/{i}", "raw/{i}")
    }
  }

  // These fill the journal, so that it takes a checkpoint.
  for _ in 0..100 {
    volume.create("other", "", :days, start)
    volume.delete("other", start)
  }

  if each(false, true) { volume = Volume.mount() }
  for age in List.filled(70, 1m) + List.filled(50, 30h) {
    volume.create("incoming/run", "", :years, start)
    volume.delete("incoming/run", start + age)
  }

  volume.create("incoming/new", "", :years, start)
  expect volume.info("incoming/new", start)?.lifetime == :days
}

test "a file that outlives its class moves on to the class of its age" {
  var volume = Volume.format()
  volume.create("log", "a", :minutes, start)
  volume.append("log", "b", start + 30h)
  expect volume.open_zones().map(it => it.class) == [:minutes, :days]
}

test "files can be deleted when the catalog is full" {
  var volume = Volume.format(), count = 0
  for round in 0..20 {
    while volume.usage().files < 100 {
      volume.create("folder-{count}/file", "x", :days, start) catch :catalog_full { break }
      count += 1
    }

    expect 15 < volume.usage().files < 100
    for path in volume.list().first_items(round) { volume.delete(path, start) }
  }

  expect Volume.mount().list() == volume.list()
}

test "after a change fails, every call does until the drive is mounted again" {
  var volume = Volume.format()
  volume.create("a", "1", :days, start)
  Drive.cut_power_after(1, :half)
  expect volume.append("a", "2", start) fails :drive_failed
  Drive.restore_power()
  expect volume.read("a") fails :drive_failed
  expect volume.list() fails :drive_failed
  expect volume.delete("a", start) fails :drive_failed
  expect Volume.mount().read("a") == "1".bytes
}

test "an old zone is copied before a young one that's a little emptier" {
  var volume = Volume.format()
  for i in 0..20 { volume.create("{i}", pattern(1024, i), :days, start) }
  for i in [0, 16, 17] { volume.delete("{i}", start) }
  volume.create("new", "x", :days, start)
  expect volume.counters().copied == 3 * 1024
}

test "a zone that's much emptier is copied before an older one" {
  var volume = Volume.format()
  for i in 0..20 { volume.create("{i}", pattern(1024, i), :days, start) }
  for i in [0, 4, 5, 6, 8, 9] { volume.delete("{i}", start) }
  volume.create("new", pattern(2000), :days, start)
  expect volume.counters().copied == 1024

  volume = Volume.mount()
  for i in [1, 7, 10, 19] { expect volume.read("{i}") == pattern(1024, i) }
}

test "every byte of the capacity can be used, even what was deleted from open zones" {
  var volume = Volume.format()
  for i in 0..12 {
    volume.create("{i}", pattern(1500, i), Lifetime.all[i % 6], start)
  }

  for i in 0..12 by 2 { volume.delete("{i}", start) }
  free = volume.usage().capacity - volume.usage().live
  expect volume.create("rest", pattern(free + 1), :days, start) fails :full
  volume.create("rest", pattern(free), :days, start)
  expect volume.read("rest") == pattern(free)
  for i in 1..12 by 2 { expect volume.read("{i}") == pattern(1500, i) }
}

test "an extent that's larger than the copying buffer moves whole" {
  zone_size = 3 << 20
  with Drive = SimulatedDrive(Geometry { zone_count: 4, zone_size, max_open: 2 }) {
    var volume = Volume.format()
    kept = pattern((2 << 20) + 5)
    volume.create("gone", List.filled(zone_size - kept.size, 0), :days, start)
    volume.create("kept", kept, :days, start)
    volume.delete("gone", start)
    volume.create("new", "x", :days, start)
    expect volume.counters().copied == kept.size and Volume.mount().read("kept") == kept
  }
}

test "a read that fails while a zone is being copied loses nothing" {
  var volume = Volume.format()
  for i in 0..20 { volume.create("{i}", pattern(1024, i), :days, start) }
  volume.delete("0", start)
  Drive.read.answer_next(:failed)
  expect volume.create("new", "x", :days, start) fails :drive_failed
  expect volume.list() fails :drive_failed

  volume = Volume.mount()
  volume.create("new", "x", :days, start)
  for i in 1..20 { expect volume.read("{i}") == pattern(1024, i) }
}

test "a read that fails is reported, and can be tried again" {
  var volume = Volume.format()
  volume.create("a", "1", :days, start)
  Drive.read.answer_next(:failed)
  expect Volume.mount() fails :drive_failed
  Drive.read.answer_next(:failed)
  expect volume.read("a") fails :drive_failed
  expect volume.read("a") == "1".bytes
}

test "a zone is closed early so that scratch files don't land among kept ones" {
  var volume = Volume.format()
  volume.create("calibration", pattern(100), :months, start)
  volume.create("archive", pattern(3000), :years, start)
  volume.create("scratch", pattern(100), :minutes, start)
  expect volume.open_zones().map(it => it.class) == [:months, :minutes]
  expect volume.counters().closed_early == 1 and Volume.mount().read("archive") == pattern(3000)
}

test "a class that has gone idle gives up its zone" {
  var volume = Volume.format()
  volume.create("kept", "x", :years, start)
  for _ in 0..70 {
    volume.create("scratch", pattern(4000), :minutes, start)
    volume.delete("scratch", start)
  }

  volume.create("staged", "x", :hours, start)
  expect volume.open_zones().map(it => it.class) == [:minutes, :hours]
  expect volume.counters() == Counters { written: 280_002, copied: 0, closed_early: 1 }
}

test "no zone is closed early if the write needs its room" {
  var volume = Volume.format()
  volume.create("calibration", pattern(100), :months, start)
  volume.create("archive", pattern(100), :years, start)
  rest = pattern(5 * 4096 - 200)
  volume.create("scratch", rest, :minutes, start)
  expect volume.counters().closed_early == 0 and volume.read("scratch") == rest
}

// Files have three zones. Zone 4 is open for days with 1,096 bytes free, and holds 2,000 deleted
// ones. Zone 5 is full, and zone 6 is open for years with 192 bytes free.
fn volume_with_no_empty_zone() -> Volume {
  var volume = Volume.format(2)
  volume.create("a", pattern(2000), :days, start)
  volume.create("k", pattern(1000, 1), :days, start)
  volume.create("x", pattern(600, 2), :years, start)
  volume.create("y", pattern(7400, 3), :years, start)
  volume.delete("a", start)
  volume
}

// Returns the zone and the size of each piece of a file.
fn Volume.pieces(self, path: Str) -> List<(Int, Int)> {
  id = @find(path) else panic("the test created it")
  @catalog.layout.extents_of(id).map(it => (Int(it.zone), Int(it.size)))
}

test "a write that spills fills its own class's zone, though that's the best one to reclaim" {
  with Drive = SimulatedDrive(Geometry { zone_count: 6, zone_size: 4096, max_open: 3 }) {
    var volume = Volume.format()
    volume.create("a", pattern(2000), :days, start)
    volume.create("k", pattern(1000), :days, start)
    volume.create("y", pattern(8000), :years, start)
    volume.delete("a", start)
    volume.create("n", pattern(1100), :days, start + 240h)
    expect volume.pieces("n") == [(2, 1096), (4, 4)] and volume.counters().copied == 0
  }
}

test "an append that spills fills its own class's zone too" {
  var volume = volume_with_no_empty_zone()
  volume.append("k", pattern(1100), start)
  expect volume.pieces("k") == [(4, 2096), (6, 4)] and volume.counters().copied == 0
}

test "another zone is reclaimed rather than the one that the write has just joined" {
  var volume = volume_with_no_empty_zone()
  volume.delete("x", start)
  volume.create("n", pattern(1500), :days, start + 240h)
  expect volume.pieces("n") == [(4, 1096), (7, 404)] and volume.counters().copied == 4096 - 600
}

test "if only the zone that it joined can make room, a write's bytes move first" {
  var volume = volume_with_no_empty_zone()
  volume.create("n", pattern(1500), :days, start + 240h)
  expect volume.pieces("n") == [(7, 1096), (7, 404)]
  expect volume.open_zones().map(it => (Int(it.zone), it.class)) == [(7, :days)]

  volume = Volume.mount()
  expect volume.read("n") == pattern(1500) and volume.read("k") == pattern(1000, 1)
}

test "a zone isn't taken for empty when its only live bytes are those of the write under way" {
  var volume = volume_with_no_empty_zone()
  volume.delete("k", start)
  bytes = pattern(each(1100, 1500, 4288))
  volume.create("n", bytes, :days, start)
  expect Volume.mount().read("n") == bytes
}

test "a journal with stray bytes after its end is corrupt" {
  _ = Volume.format(2)
  expect Drive.write(2, 0, pattern(each(1, 4096))) is :done
  expect Volume.mount() fails :corrupt
}

test "a journal that puts a file in one of its own zones is corrupt" {
  var volume = Volume.format()
  volume.create("a", "", :days, start)
  extent = Extent { start: 0, zone: each(0, 1), offset: 0, size: 1, zone_class: :days }
  volume.commit(:appended(0, [extent]))
  expect Volume.mount() fails :corrupt
}

test "nothing is copied for a write that fits in the zone that its class shares" {
  with Drive = SimulatedDrive(Geometry { zone_count: 8, zone_size: 1 << 16, max_open: 2 }) {
    // The oldest file goes first, so each zone empties itself before it's needed again.
    var volume = Volume.format()
    for i in 0..1000 {
      hint: Lifetime = if i % 2 == 0 { :hours } else { :minutes }
      volume.create("{in_letters(i)}/run", pattern(1024), hint, start)
      if i >= 250 { volume.delete("{in_letters(i - 250)}/run", start) }
    }

    expect volume.counters().copied == 0
  }
}

test "deletions in other folders don't let a few leftover files overrule a hint" {
  var volume = Volume.format()
  for i in 0..4 { volume.create("scratch/left-{i}", "", :minutes, start) }
  for _ in 0..1000 {
    volume.create("scratch/run", "", :minutes, start)
    volume.delete("scratch/run", start + 1m)
  }

  // There are more of these than a checkpoint has room to remember.
  now = start + 1000h
  for i in 0..100 {
    volume.create("run-{in_letters(i)}/log", "", :minutes, now)
    volume.delete("run-{in_letters(i)}/log", now)
  }

  if each(false, true) { volume = Volume.mount() }
  volume.create("scratch/new", "", :minutes, now)
  expect volume.info("scratch/new", now)?.lifetime == :minutes
}

// Files have three zones. Zone 4 has nothing live but "k", and zone 6 is open for days with this
// much room.
fn volume_to_copy_in(k_size: Int, room: Int) -> Volume {
  var volume = Volume.format(2)
  for (path, size) in [("k", k_size), ("gone", 4096 - k_size), ("x", 4096), ("y", 4096 - room)] {
    volume.create(path, pattern(size), :days, start)
  }

  volume.delete("gone", start)
  volume
}

fn pieces_after_copying(room: Int, padding: Size) -> List<(Int, Int)> {
  var volume = volume_to_copy_in(1000, room)
  volume.create("p".repeat(padding), "", :days, start)
  volume.create("n", pattern(2000), :minutes, start)
  expect volume.counters().copied == 1000 and Volume.mount().read("k") == pattern(1000)
  volume.pieces("k")
}

test "copying only splits a piece into parts of a sixteenth of a zone or more" {
  expect pieces_after_copying(1000, 1) == [(6, 1000)]
  expect pieces_after_copying(999, 1) == [(6, 744), (7, 256)]
  expect pieces_after_copying(256, 1) == [(6, 256), (7, 744)]
  expect pieces_after_copying(255, 1) == [(7, 1000)]
}

test "copying splits no piece if that could take the catalog past half full" {
  padding = 2048 - 3 * (64 + 1 + 32) - 64 - 32
  expect pieces_after_copying(500, padding) == [(6, 500), (7, 500)]
  expect pieces_after_copying(500, padding + 1) == [(7, 1000)]
}

test "a write takes the room that copying can't use, rather than lose most of what it would gain" {
  var volume = volume_to_copy_in(3700, 200)
  volume.create("m", pattern(150, 1), :minutes, start)
  expect volume.pieces("m") == [(6, 150)] and volume.counters().copied == 0

  // The 50 bytes that are left are given up for now, and reclaimed when they're needed.
  volume.create("n", pattern(396, 2), :minutes, start)
  expect volume.pieces("k") == [(7, 3700)] and volume.pieces("n") == [(7, 396)]
  volume.create("o", pattern(50, 3), :minutes, start)
  expect volume.usage().live == volume.usage().capacity
}

// Zone 2 is so old and has so little in it that it's reclaimed before zone 6, which is open.
test "a zone that copying closes is erased if it holds nothing live" {
  var volume = Volume.format(1)
  for (path, size) in [("k", 2), ("gone", 4094), ("x", 3 * 4096), ("y", 4095)] {
    volume.create(path, pattern(size), :days, start)
  }

  for path in ["gone", "y"] { volume.delete(path, start) }
  volume.create("n", pattern(2000), :minutes, start)
  expect volume.pieces("k") == [(7, 2)] and volume.zones.is_empty(6)
}
