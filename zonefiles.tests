// The basic calls, and how they fail. tests/ has a file for each larger subject.

import ./drive { Drive, Geometry }
import ./simulated { SimulatedDrive }
import ./tests/helpers { changes_sent, pattern, start }

// Two zones are the journal's and one is in reserve, so files have five.
with Drive = SimulatedDrive(Geometry { zone_count: 8, zone_size: 4096, max_open: 3 })

test "files are created, appended to, listed and deleted, and are there after a mount" {
  var volume = Volume.format()
  volume.create("raw/b", "beam", :years, start)
  volume.create("raw/a", "", :days, start)
  volume.create("rawer", "x", :days, start)
  volume.append("raw/b", " on", start)
  volume.delete("rawer", start)

  if each(false, true) { volume = Volume.mount() }
  expect volume.list() == ["raw/a", "raw/b"] and volume.list("raw/b") == ["raw/b"]
  expect volume.read("raw/b") == "beam on".bytes and volume.read("raw/a").is_empty()
  expect volume.info("raw/b", start)
    == FileInfo { size: 7, created: start, hint: :years, lifetime: :years }
  expect volume.info("rawer", start) is none
  expect volume.usage() == Usage { files: 2, live: 7, capacity: 5 * 4096 }
}

test "paths are listed in the order of their bytes, and a name can be both a file and a folder" {
  var volume = Volume.format()
  for path in ["é", "a/b", "a", "a.b", "B"] { volume.create(path, "x", :days, start) }
  expect volume.list() == ["B", "a", "a.b", "a/b", "é"]
  expect volume.list("a") == ["a", "a.b", "a/b"] and volume.list("a/") == ["a/b"]
  volume.delete("a", start)
  expect volume.list() == ["B", "a.b", "a/b", "é"]
}

test "any part of a file that spans zones can be read" {
  var volume = Volume.format(), out = [u8(0); 5000]
  bytes = pattern(10_000)
  volume.create("big", bytes, :days, start)
  offset = each(0, 1, 4095, 4096, 8191, 9999, 10_000, 1 << 56)
  size = volume.read_at("big", offset, edit out)
  expect out[..size] == bytes[min(offset, 10_000)..].first_items(5000)
}

test "a call that's refused writes nothing" {
  var volume = Volume.format()
  volume.create("a", "1", :days, start)
  written = Drive.bytes_written
  expect volume.create("a", "2", :days, start) fails :exists
  expect volume.create("/b", "2", :days, start) fails :bad_path
  expect volume.create("b", pattern(5 * 4096), :days, start) fails :full
  expect volume.create("b".repeat(4096), "", :days, start) fails :catalog_full
  expect volume.append("b", "2", start) fails :missing
  expect volume.delete("b", start) fails :missing
  expect volume.read("b") fails :missing
  expect volume.rename("a", "b/") fails :bad_path
  expect volume.rename("a", "b".repeat(4096)) fails :catalog_full
  expect Drive.bytes_written == written and volume.list() == ["a"]
}

test "a call with two faults fails with the first, and an append of no bytes sends nothing" {
  var volume = Volume.format()
  volume.create("a", "x", :days, start)
  (sent, too_many) = (changes_sent(), pattern(30_000))
  expect volume.rename("a", "a") fails :exists
  expect volume.rename("b", "x//y") fails :missing
  expect volume.create("a", too_many, :days, start) fails :exists
  expect volume.create("x//y", too_many, :days, start) fails :bad_path
  expect volume.create("p".repeat(3000), too_many, :days, start) fails :full
  expect volume.append("b", "", start) fails :missing
  volume.append("a", "", start)
  expect changes_sent() == sent
}

fn default_capacity(zone_count: Size, zone_size: Int) -> Int {
  with Drive = SimulatedDrive(Geometry { zone_count, zone_size, max_open: 3 }) {
    Volume.format().usage().capacity
  }
}

test "by default each half of the journal is 1/128 of the zones, and at least 1,024 bytes" {
  expect default_capacity(128, 4096) == 512_000 and default_capacity(129, 4096) == 507_904
  expect default_capacity(10, 256) == 256
  expect default_capacity(9, 256) fails :unsuitable_drive
}

test "a drive has to be formatted, and to have room for a journal" {
  expect Volume.mount() fails :not_formatted
  expect Volume.format(each(0, 4, 1 << 56)) fails :unsuitable_drive
  with Drive = SimulatedDrive(Geometry { zone_count: 8, zone_size: 4096, max_open: 1 }) {
    expect Volume.format() fails :unsuitable_drive
  }
}

test "formatting again forgets the files" {
  var volume = Volume.format()
  volume.create("a", pattern(9000), :days, start)
  _ = Volume.format(2)
  expect Volume.mount().usage() == Usage { files: 0, live: 0, capacity: 3 * 4096 }
}

test "after a change fails, every call does until the drive is mounted again" {
  var volume = Volume.format()
  volume.create("a", "1", :days, start)
  Drive.cut_power_after(1, :half)
  expect volume.append("a", "2", start) fails :drive_failed
  Drive.restore_power()
  expect volume.read("a") fails :drive_failed
  expect volume.list() fails :drive_failed
  expect volume.delete("a", start) fails :drive_failed
  expect Volume.mount().read("a") == "1".bytes
}

test "only the counters can be read after an append that stored nothing" {
  var volume = Volume.format(), out = [u8(0); 1]
  volume.create("a", pattern(100), :days, start)
  Drive.cut_power_after(0, :nothing)
  expect volume.append("a", pattern(50), start) fails :drive_failed
  Drive.restore_power()
  expect volume.info("a", start) fails :drive_failed
  expect volume.usage() fails :drive_failed
  expect volume.open_zones() fails :drive_failed
  expect volume.read_at("a", 0, edit out) fails :drive_failed
  expect volume.rename("a", "b") fails :drive_failed
  expect volume.counters() == Counters { written: 100, copied: 0, closed_early: 0 }
  expect Volume.mount().read("a") == pattern(100)
}

test "a read that fails is reported, and can be tried again" {
  var volume = Volume.format()
  volume.create("a", "1", :days, start)
  Drive.read.answer_next(:failed)
  expect Volume.mount() fails :drive_failed
  Drive.read.answer_next(:failed)
  expect volume.read("a") fails :drive_failed
  expect volume.read("a") == "1".bytes
}
