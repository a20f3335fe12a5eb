// A folder's history corrects its hints. series.tests and renaming.tests say which files count in
// it.

import zonefiles { Volume }
import zonefiles/drive { Drive, Geometry }
import zonefiles/simulated { SimulatedDrive }
import ../bench/common { in_letters }
import ./helpers { start }

with Drive = SimulatedDrive(Geometry { zone_count: 8, zone_size: 4096, max_open: 3 })

test "a folder's deletions correct its later hints, even after a mount" {
  var volume = Volume.format()
  for i in 0..each(4, 200) {
    volume.create("temp/{i}", "", :years, start)
    volume.delete("temp/{i}", start + 5m)
  }

  volume = Volume.mount()
  volume.create("temp/new", "t", :years, start)
  volume.create("raw/new", "r", :years, start)
  expect volume.info("temp/new", start)?.lifetime == :minutes
  expect volume.open_zones().map(it => it.class) == [:minutes, :years]
}

test "deletions in other folders don't let a few leftover files overrule a hint" {
  var volume = Volume.format()
  for i in 0..4 { volume.create("scratch/left-{i}", "", :minutes, start) }
  for _ in 0..1000 {
    volume.create("scratch/run", "", :minutes, start)
    volume.delete("scratch/run", start + 1m)
  }

  // There are more of these than a checkpoint has room to remember.
  now = start + 1000h
  for i in 0..100 {
    volume.create("run-{in_letters(i)}/log", "", :minutes, now)
    volume.delete("run-{in_letters(i)}/log", now)
  }

  if each(false, true) { volume = Volume.mount() }
  volume.create("scratch/new", "", :minutes, now)
  expect volume.info("scratch/new", now)?.lifetime == :minutes
}
