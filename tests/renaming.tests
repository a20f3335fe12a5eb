// A file counts in the history of the folder that it was created in, wherever it's renamed to.

import zonefiles { Volume }
import zonefiles/drive { Drive, Geometry }
import zonefiles/simulated { SimulatedDrive }
import ./helpers { class_after_habits_change, class_given, force_checkpoint, start }

// The catalog holds 2,048 bytes.
with Drive = SimulatedDrive(Geometry { zone_count: 8, zone_size: 4096, max_open: 3 })

test "a few failed runs don't overrule the hint of those that were renamed into the archive" {
  with Drive = SimulatedDrive(Geometry { zone_count: 64, zone_size: 1 << 20, max_open: 5 }) {
    var volume = Volume.format(1)
    for n in 1..=1000 {
      (path, now) = ("incoming/run-{n}", start + 1h * n)
      volume.create(path, List.filled(100, 7), :years, now)
      expect volume.info(path, now)?.lifetime == :years
      if n % 100 == 0 {
        volume.delete(path, now + 1m)
      } else {
        volume.rename(path, "archive/run-{n}")
      }
    }
  }
}

test "a renamed file's deletion counts for the folder that it was created in" {
  var volume = Volume.format(1)
  for i in 0..4 { volume.create("incoming/{i}", "", :minutes, start) }
  for i in 0..4 { volume.rename("incoming/{i}", "raw/{i}") }

  now = start + 30h
  for i in 0..4 { volume.delete("raw/{i}", now) }
  expect class_given(edit volume, "incoming/new", :minutes, now) == :days
  expect class_given(edit volume, "raw/new", :minutes, now) == :minutes
}

test "a renamed file's age counts for the folder that it was created in, even the top one" {
  var volume = Volume.format(1)
  origin = each("a/", "")
  for i in 0..4 { volume.create("{origin}{i}", "", :hours, start) }
  for i in 0..4 { volume.rename("{origin}{i}", "b/{i}") }
  for i in 0..4 { volume.rename("b/{i}", "c/{i}") }

  if each(false, true) { force_checkpoint(edit volume) }
  if each(false, true) { volume = Volume.mount() }
  now = start + 24h * 8
  expect class_given(edit volume, "{origin}new", :hours, now) == :weeks
  expect class_given(edit volume, "b/new", :hours, now) == :hours
  expect class_given(edit volume, "c/new", :hours, now) == :hours
}

test "a file takes its first folder's name in the catalog, only while it's outside that folder" {
  var volume = Volume.format(1)
  volume.create("incoming/a", "", :days, start)
  expect volume.rename("incoming/a", "x".repeat(1977)) fails :catalog_full
  expect volume.list() == ["incoming/a"]

  (outside, inside) = ("x".repeat(1976), "incoming/{"x".repeat(1975)}")
  volume.rename("incoming/a", outside)
  volume.rename(outside, inside)
  volume = Volume.mount()
  volume.delete(inside, start)
  expect volume.list().is_empty()
}

test "a mount doesn't change how a history fades, after files were renamed out of its folder" {
  var volume = Volume.format()
  for i in 0..20 { volume.create("incoming/{i}", "", :years, start) }
  for i in 1..20 { volume.rename("incoming/{i}", "raw/{i}") }

  force_checkpoint(edit volume)
  if each(false, true) { volume = Volume.mount() }
  expect class_after_habits_change(edit volume) == :days
}
