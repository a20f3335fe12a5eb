// Numbered folders learn from their series.

import zonefiles { Lifetime, Volume }
import zonefiles/drive { Drive, Geometry }
import zonefiles/simulated { SimulatedDrive }
import ./helpers { class_given, force_checkpoint }

const start = Moment.epoch()
const day = 24h

// The catalog holds 2,048 bytes, and histories get 1,024.
with Drive = SimulatedDrive(Geometry { zone_count: 8, zone_size: 4096, max_open: 3 })

fn files_in(folder: Str, count: Size) -> List<Text> { List.filled_by(count, i => "{folder}/{i}") }

fn create_all(edit volume: Volume, paths: [Text], hint: Lifetime, now: Moment) {
  for path in paths { volume.create(path, "", hint, now) }
}

// Creates the files at the start, and deletes them at this age.
fn create_and_delete(edit volume: Volume, paths: [Text], hint: Lifetime, age: Duration) {
  create_all(edit volume, paths, hint, start)
  for path in paths { volume.delete(path, start + age) }
}

test "a folder learns from those that differ from it only in their digits, for the same hint" {
  var volume = Volume.format(1)
  create_and_delete(edit volume, List.filled_by(4, i => "raw/run-{i + 1}/a"), :years, 30h)

  now = start + 30h
  expect class_given(edit volume, "raw/run-005/a", :years, now) == :days
  expect class_given(edit volume, "raw/run-5/a", :months, now) == :months
  for path in ["raw/run-6", "raw/run-5b/a", "raw/run-5/sub/a", "reco/run-5/a"] {
    expect class_given(edit volume, path, :years, now) == :years
  }
}

test "a renamed file counts in the series that it was created in" {
  var volume = Volume.format(1)
  create_all(edit volume, files_in("run-1/keep", 4), :days, start)
  create_and_delete(edit volume, files_in("run-1/tmp", 4), :days, 1m)
  for i in 0..4 { volume.rename("run-1/keep/{i}", "old/{i}") }

  if each(false, true) { force_checkpoint(edit volume) }
  if each(false, true) { volume = Volume.mount() }
  now = start + day * 8
  expect class_given(edit volume, "run-2/tmp/a", :days, now) == :minutes
  expect class_given(edit volume, "run-2/keep/a", :days, now) == :weeks
  expect class_given(edit volume, "old/new", :days, now) == :days
}

test "a folder whose files show its series' class to be wrong goes back to the hint" {
  var volume = Volume.format(1)
  create_and_delete(edit volume, files_in("job-1", 20), :years, 1m)
  for path in files_in("job-0", 4) {
    expect class_given(edit volume, path, :years, start + 1m) == :minutes
  }

  now = start + 61m
  expect class_given(edit volume, "job-0/new", :years, now) == :years
  expect class_given(edit volume, "job-2/new", :years, now) == :minutes
}

test "a series' class stands in a folder that only shows the hint to be wrong" {
  var volume = Volume.format(1)
  create_and_delete(edit volume, files_in("s-1", 20), :minutes, day * 40)
  create_all(edit volume, files_in("s-2", 4), :minutes, start + day * 40)
  expect class_given(edit volume, "s-2/new", :minutes, start + day * 42) == :months
}
