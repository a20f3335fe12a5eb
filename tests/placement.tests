// Which zone takes a file's bytes, and when one is closed early. See idle_classes.tests too.

import zonefiles { Volume }
import zonefiles/drive { Drive, Geometry }
import zonefiles/simulated { SimulatedDrive }
import ./helpers { pattern, start }

with Drive = SimulatedDrive(Geometry { zone_count: 8, zone_size: 4096, max_open: 3 })

test "a file that outlives its class moves on to the class of its age" {
  var volume = Volume.format()
  volume.create("log", "a", :minutes, start)
  volume.append("log", "b", start + 30h)
  expect volume.open_zones().map(it => it.class) == [:minutes, :days]
}

test "a zone is closed early so that scratch files don't land among kept ones" {
  var volume = Volume.format()
  volume.create("calibration", pattern(100), :months, start)
  volume.create("archive", pattern(3000), :years, start)
  volume.create("scratch", pattern(100), :minutes, start)
  expect volume.open_zones().map(it => it.class) == [:months, :minutes]
  expect volume.counters().closed_early == 1 and Volume.mount().read("archive") == pattern(3000)
}

test "no zone is closed early if the write needs its room" {
  var volume = Volume.format()
  volume.create("calibration", pattern(100), :months, start)
  volume.create("archive", pattern(100), :years, start)
  rest = pattern(5 * 4096 - 200)
  volume.create("scratch", rest, :minutes, start)
  expect volume.counters().closed_early == 0 and volume.read("scratch") == rest
}
