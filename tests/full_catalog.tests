// Rule 7 where it's hardest to keep: the catalog is full, and the power may fail at any point.

import zonefiles { Volume }
import zonefiles/drive { Drive, Geometry }
import zonefiles/simulated { Progress, SimulatedDrive }
import ./helpers { contents, is_erased }

const now = Moment.epoch()
const catalog_limit = 1024

// The journal takes eight zones and one is in reserve, so files have four.
with Drive = SimulatedDrive(Geometry { zone_count: 13, zone_size: 512, max_open: 2 })

// Each zone has 112 deleted bytes, and the last is open with 20 free. So 350 bytes only fit once
// three zones are reclaimed, and the second of those splits a file. The catalog has room for "new"
// and four pieces, which is enough until that split.
fn volume_with_tight_catalog() -> Volume {
  var volume = Volume.format(4)
  for i in 0..4 {
    volume.create("gone", List.filled(112, 0), :days, now)
    volume.create("{i}", List.filled(if i < 3 { 400 } else { 380 }, u8(i)), :days, now)
    volume.delete("gone", now)
  }

  left = catalog_limit - 4 * (64 + 1 + 32) - (64 + 3 + 4 * 32)
  volume.create("p".repeat(left - 64), "", :days, now)
  volume
}

const new_bytes: List<u8> = List.filled(350, 9)

test "a write that's refused in the middle of reclaiming changes no file, and a delete makes room" {
  var volume = volume_with_tight_catalog()
  (files, usage) = (contents(volume), volume.usage())
  expect volume.create("new", new_bytes, :days, now) fails :catalog_full
  expect volume.counters().copied == 2 * 400

  if each(false, true) { volume = Volume.mount() }
  expect contents(volume) == files and volume.usage() == usage
  volume.delete(volume.list()[each(0..5)], now)
  volume.create("new", new_bytes, :days, now)
  expect Volume.mount().read("new") == new_bytes and Drive.violations.is_empty()
}

test "a zone that holds nothing but a refused write's bytes is erased" {
  var volume = volume_with_tight_catalog()
  volume.delete("3", now)
  volume.create("q".repeat(1 + 32), "", :days, now)  // This takes as much of the catalog.
  expect volume.create("new", new_bytes, :days, now) fails :catalog_full
  expect volume.counters().copied == 2 * 400
  expect is_erased(11)
}

test "a power cut at any point of a write that would be refused changes no file" {
  var volume = volume_with_tight_catalog()
  files = contents(volume)

  // It makes eight changes to the drive.
  changes = each(0..=8)
  Drive.cut_power_after(changes, each(Progress.all))
  if changes < 8 {
    expect volume.create("new", new_bytes, :days, now) fails :drive_failed
  } else {
    expect volume.create("new", new_bytes, :days, now) fails :catalog_full
  }

  Drive.restore_power()
  volume = Volume.mount()
  expect contents(volume) == files
  volume.delete("0", now)
  volume.create("new", new_bytes, :days, now)
  expect Volume.mount().read("new") == new_bytes and Drive.violations.is_empty()
}

// The old file takes its first folder's name too, which is more than the new one's pieces need.
test "a replace that has to reclaim can't split pieces into the room of the file that it replaces" {
  var volume = volume_with_tight_catalog()
  volume.delete(volume.list("p")[0], now)
  long = "{"f".repeat(catalog_limit - 4 * (64 + 1 + 32) - 64 - 2)}/a"
  volume.create(long, "", :days, now)
  volume.rename(long, "ab")
  files = contents(volume)
  expect volume.replace("ab", new_bytes, :days, now) fails :catalog_full
  expect contents(volume) == files and volume.counters().copied == 0

  // These fit in the open zone. After that, the folder's name is gone from the catalog.
  volume.replace("ab", new_bytes[..20], :days, now)
  volume.replace("ab", new_bytes, :days, now)
  expect Volume.mount().read("ab") == new_bytes and Drive.violations.is_empty()
}

// A torn change is followed by a checkpoint. The long folder names fill the histories' share too.
test "a file can be deleted from a full catalog, though the delete and then its checkpoint are cut off" {
  var volume = Volume.format(4)
  for letter in ["x", "y", "z"] {
    path = "{letter.repeat(160)}/old"
    volume.create(path, "", :days, now)
    volume.delete(path, now)
  }

  volume.create("a", "", :days, now)
  volume.create("p".repeat(catalog_limit - 65 - 64), "", :days, now)
  expect volume.rename("a", "ab") fails :catalog_full
  files = contents(volume)

  Drive.cut_power_after(0, :half)
  expect volume.delete("a", now) fails :drive_failed
  Drive.restore_power()
  volume = Volume.mount()
  expect contents(volume) == files

  changes = each(0..12)
  Drive.cut_power_after(changes, each(Progress.all))
  volume.delete("a", now) catch :drive_failed { expect changes < 11 }
  Drive.restore_power()
  volume = Volume.mount()
  if contents(volume) == files { volume.delete("a", now) }
  expect Volume.mount().list() == files.keys()[1..] and Drive.violations.is_empty()
  volume.create("b", "", :days, now)
}

// Short names give the most histories for the catalog's size, and far times take the most bytes.
test "a file can be deleted when the histories that can't be forgotten are as large as can be" {
  var volume = Volume.format(each(2, 4)), count = 0
  (padding, far) = ("f".repeat(each(0, 1, 20, 61)), Moment.from_seconds(576_460_752_303))
  loop {
    folder = "{padding}{"s".repeat(count / 4)}1"
    volume.create("{folder}/x", "", :minutes, far) catch :catalog_full { break }
    volume.delete("{folder}/x", far)
    volume.create("{folder}/{count % 4}", "", :minutes, far)
    count += 1
  }

  // These bring on checkpoints while the catalog is full.
  (path, other) = ("{padding}1/0", "{padding}1/x")
  for _ in 0..100 {
    volume.rename(path, other)
    volume.rename(other, path)
  }

  volume = Volume.mount()
  for living in volume.list() { volume.delete(living, far) }
  expect count >= 4 and Volume.mount().list().is_empty()
}

test "files can be deleted when the catalog is full" {
  with Drive = SimulatedDrive(Geometry { zone_count: 8, zone_size: 4096, max_open: 3 }) {
    var volume = Volume.format(), count = 0
    for round in 0..20 {
      while volume.usage().files < 100 {
        volume.create("folder-{count}/file", "x", :days, now) catch :catalog_full { break }
        count += 1
      }

      expect 15 < volume.usage().files < 100
      for path in volume.list().first_items(round) { volume.delete(path, now) }
    }

    expect Volume.mount().list() == volume.list()
  }
}
