// A class is idle once 64 zones' worth has been written since the end of its last write.

import zonefiles { Lifetime, Volume }
import zonefiles/drive { Drive, Geometry }
import zonefiles/simulated { SimulatedDrive }

const start = Moment.epoch()

with Drive = SimulatedDrive(Geometry { zone_count: 256, zone_size: 1 << 16, max_open: 4 })

// Creates a file of each size and class in turn.
fn volume_with(files: [(Int, Lifetime)]) -> Volume {
  var volume = Volume.format()
  for (size, class) in files {
    volume.create(class.name, List.filled(size, 7), class, start)
  }

  volume
}

fn rooms(volume: Volume) -> List<(Lifetime, Int)> {
  volume.open_zones().map(it => (it.class, Int(it.room)))
}

test "a class keeps its zone straight after a large write of its own" {
  volume = volume_with([(4_194_404, :days), (1, :minutes), (1, :years), (1, :hours)])
  expect volume.counters().closed_early == 0
  expect rooms(volume) == [(:days, 65_436), (:minutes, 65_534), (:years, 65_535)]
}

test "a class keeps its zone when a byte less than 64 zones' worth has been written since" {
  volume = volume_with([(100, :days), (1, :minutes), (4_194_302, :years), (1, :hours)])
  expect volume.counters().closed_early == 0
  expect rooms(volume) == [(:days, 65_436), (:minutes, 65_534), (:years, 2)]
}

test "a class gives up its zone when exactly 64 zones' worth has been written since" {
  volume = volume_with([(100, :days), (1, :minutes), (4_194_303, :years), (1, :hours)])
  expect volume.counters().closed_early == 1
  expect rooms(volume) == [(:minutes, 65_535), (:years, 1), (:hours, 65_535)]
}
