// Numbered folders learn from their series, and `explain` says so.

import zonefiles { Evidence, Explanation, Lifetime, Volume }
import zonefiles/drive { Drive, Geometry }
import zonefiles/simulated { SimulatedDrive }
import ./helpers { changes_sent, class_given, counts, force_checkpoint, start }

const day = 24h

// The catalog holds 2,048 bytes, and histories get 1,024.
with Drive = SimulatedDrive(Geometry { zone_count: 8, zone_size: 4096, max_open: 3 })

fn files_in(folder: Str, count: Size) -> List<Text> { List.filled_by(count, i => "{folder}/{i}") }

fn create_all(edit volume: Volume, paths: [Text], hint: Lifetime, now: Moment) {
  for path in paths { volume.create(path, "", hint, now) }
}

// Creates the files at the start, and deletes them at this age.
fn create_and_delete(edit volume: Volume, paths: [Text], hint: Lifetime, age: Duration) {
  create_all(edit volume, paths, hint, start)
  for path in paths { volume.delete(path, start + age) }
}

test "a folder learns from those that differ from it only in their digits, for the same hint" {
  var volume = Volume.format(1)
  create_and_delete(edit volume, List.filled_by(4, i => "raw/run-{i + 1}/a"), :years, 30h)

  now = start + 30h
  expect class_given(edit volume, "raw/run-005/a", :years, now) == :days
  expect class_given(edit volume, "raw/run-5/a", :months, now) == :months
  for path in ["raw/run-6", "raw/run-5b/a", "raw/run-5/sub/a", "reco/run-5/a"] {
    expect class_given(edit volume, path, :years, now) == :years
  }
}

test "a renamed file counts in the series that it was created in" {
  var volume = Volume.format(1)
  create_all(edit volume, files_in("run-1/keep", 4), :days, start)
  create_and_delete(edit volume, files_in("run-1/tmp", 4), :days, 1m)
  for i in 0..4 { volume.rename("run-1/keep/{i}", "old/{i}") }

  if each(false, true) { force_checkpoint(edit volume) }
  if each(false, true) { volume = Volume.mount() }
  now = start + day * 8
  expect class_given(edit volume, "run-2/tmp/a", :days, now) == :minutes
  expect class_given(edit volume, "run-2/keep/a", :days, now) == :weeks
  expect class_given(edit volume, "old/new", :days, now) == :days
}

test "a folder whose files show its series' class to be wrong goes back to the hint" {
  var volume = Volume.format(1)
  create_and_delete(edit volume, files_in("job-1", 20), :years, 1m)
  for path in files_in("job-0", 4) {
    expect class_given(edit volume, path, :years, start + 1m) == :minutes
  }

  expect volume.explain("job-0/new", :years, start + 60m)
    is Explanation { lifetime: :minutes, decided_by: :series, .. }

  now = start + 61m
  expect volume.explain("job-0/new", :years, now) == Explanation {
    lifetime: :years,
    decided_by: :folder,
    series: "job-0",
    in_series: Evidence { deleted: counts(20, :minutes), living: counts(4, :hours) },
    in_folder: Evidence { living: counts(4, :hours) },
  }

  expect class_given(edit volume, "job-0/new", :years, now) == :years
  expect class_given(edit volume, "job-2/new", :years, now) == :minutes
}

test "a series' class stands in a folder that only shows the hint to be wrong" {
  var volume = Volume.format(1)
  create_and_delete(edit volume, files_in("s-1", 20), :minutes, day * 40)
  create_all(edit volume, files_in("s-2", 4), :minutes, start + day * 40)
  expect class_given(edit volume, "s-2/new", :minutes, start + day * 42) == :months
}

test "a numbered folder that's forgotten follows its series, and other folders outlast it" {
  var volume = Volume.format(1)
  create_and_delete(edit volume, files_in("calib/run-1", 4) + files_in("plain", 4), :years, 1m)
  for n in 2..=301 {
    volume.create("tmp/job-{n}/a", "", :years, start + 1m * n)
    volume.delete("tmp/job-{n}/a", start + 1m * n)
  }

  volume = Volume.mount()
  (now, four_deleted) = (start + 301m, Evidence { deleted: counts(4, :minutes) })
  expect volume.explain("calib/run-1/a", :years, now) == Explanation {
    lifetime: :minutes,
    decided_by: :series,
    series: "calib/run-0",
    in_series: four_deleted,
    in_folder: Evidence {},
  }

  expect volume.explain("plain/a", :years, now) == Explanation {
    lifetime: :minutes,
    decided_by: :folder,
    series: none,
    in_series: Evidence {},
    in_folder: four_deleted,
  }
}

// Each folder has its four files before its first deletion, so no checkpoint finds it with fewer.
// The fourteen histories take 1,372 bytes.
test "histories with four living files are kept beyond the quarter, at no cost to the catalog" {
  var volume = Volume.format(1)
  for letter in "abcdefg".chars {
    create_all(edit volume, files_in("{letter}1", 4), :minutes, start)
    for _ in 0..5 {
      create_and_delete(edit volume, ["{letter}1/a"], :minutes, 0s)
    }
  }

  force_checkpoint(edit volume)
  volume = Volume.mount()
  now = start + day * 8
  evidence = Evidence { deleted: counts(5, :minutes), living: counts(4, :weeks) }
  for letter in "abcdefg".chars {
    expect volume.explain("{letter}1/a", :minutes, now) == Explanation {
      lifetime: :minutes,
      decided_by: :hint,
      series: "{letter}0",
      in_series: evidence,
      in_folder: evidence,
    }
  }

  expect volume.create("x".repeat(81), "", :minutes, now) fails :catalog_full
  volume.create("x".repeat(80), "", :minutes, now)
}

test "an explain sends nothing to the drive, and fails as a create does" {
  var volume = Volume.format(1)
  unknown = Explanation {
    lifetime: :days,
    decided_by: :hint,
    series: none,
    in_series: Evidence {},
    in_folder: Evidence {},
  }

  calls = drive_calls()
  expect volume.explain("a", :days, start) == unknown
  expect volume.explain("a//b", :days, start) fails :bad_path
  expect drive_calls() == calls

  Drive.cut_power_after(0, :nothing)
  expect volume.create("a", "", :days, start) fails :drive_failed
  Drive.restore_power()
  for path in ["a", "a//b"] {
    expect volume.explain(path, :days, start) fails :drive_failed
  }

  expect Volume.mount().explain("a", :days, start) == unknown
}

fn drive_calls() -> Int {
  changes_sent() + Drive.read.calls.size + Drive.report.calls.size
}
