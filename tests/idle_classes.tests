// A class is idle once 64 zones' worth has been written since the end of its last write.

import zonefiles { Counters, Lifetime, Volume }
import zonefiles/drive { Drive, Geometry }
import zonefiles/simulated { SimulatedDrive }
import ./helpers { pattern, start }

with Drive = SimulatedDrive(Geometry { zone_count: 256, zone_size: 1 << 16, max_open: 4 })

// Creates a file of each size and class in turn.
fn volume_with(files: [(Int, Lifetime)]) -> Volume {
  var volume = Volume.format()
  for (size, class) in files {
    volume.create(class.name, List.filled(size, 7), class, start)
  }

  volume
}

fn rooms(volume: Volume) -> List<(Lifetime, Int)> {
  volume.open_zones().map(it => (it.class, Int(it.room)))
}

test "a class keeps its zone straight after a large write of its own" {
  volume = volume_with([(4_194_404, :days), (1, :minutes), (1, :years), (1, :hours)])
  expect volume.counters().closed_early == 0
  expect rooms(volume) == [(:days, 65_436), (:minutes, 65_534), (:years, 65_535)]
}

test "a class keeps its zone when a byte less than 64 zones' worth has been written since" {
  volume = volume_with([(100, :days), (1, :minutes), (4_194_302, :years), (1, :hours)])
  expect volume.counters().closed_early == 0
  expect rooms(volume) == [(:days, 65_436), (:minutes, 65_534), (:years, 2)]
}

test "a class gives up its zone when exactly 64 zones' worth has been written since" {
  volume = volume_with([(100, :days), (1, :minutes), (4_194_303, :years), (1, :hours)])
  expect volume.counters().closed_early == 1
  expect rooms(volume) == [(:minutes, 65_535), (:years, 1), (:hours, 65_535)]
}

test "an empty file counts as a write of its class" {
  var volume = volume_with([(100, :days), (1, :minutes), (4_194_303, :years)])
  volume.create("empty", "", :days, start)
  volume.create("hours", "x", :hours, start)
  expect volume.counters().closed_early == 0
  expect rooms(volume) == [(:days, 65_436), (:minutes, 65_534), (:years, 1)]
}

test "an append of no bytes doesn't count as a write of its class" {
  var volume = volume_with([(100, :days), (1, :minutes), (4_194_303, :years)])
  volume.append("days", "", start)
  volume.create("hours", "x", :hours, start)
  expect volume.counters().closed_early == 1
  expect rooms(volume) == [(:minutes, 65_535), (:years, 1), (:hours, 65_535)]
}

// Up to 80 zones of 256 bytes.
type Length = Int where 1 <= it <= 80 * 256
type Write = append(Length) | replace(Length)
type Near = Int where -2 <= it <= 2

// The days class is written in any way, and then others are, until `beyond` bytes past the limit.
test "however a class was written, it's idle just when 64 zones' worth has followed" (
  writes: (Write, Write?, Write?),
  beyond: Near,
) {
  with Drive = SimulatedDrive(Geometry { zone_count: 640, zone_size: 256, max_open: 4 }) {
    var volume = Volume.format(128)
    volume.create("days", "", :days, start)
    for write in [some(writes.0), writes.1, writes.2].filter_map(it => it) {
      match write {
        :append(length) => volume.append("days", List.filled(length, 7), start)
        :replace(length) => volume.replace("days", List.filled(length, 7), :days, start)
      }
    }

    if volume.open_zones().is_empty() { volume.append("days", "x", start) }
    volume.create("years", List.filled(64 * 256 + beyond - 100, 7), :years, start)
    volume.create("minutes", List.filled(100, 7), :minutes, start)
    volume.create("hours", "x", :hours, start)
    expect volume.open_zones().any(it => it.class is :days) == (beyond < 0)
    expect volume.counters().closed_early == Int(beyond >= 0)
  }
}

test "a class that has gone idle gives up its zone" {
  with Drive = SimulatedDrive(Geometry { zone_count: 8, zone_size: 4096, max_open: 3 }) {
    var volume = Volume.format()
    volume.create("kept", "x", :years, start)
    for _ in 0..70 {
      volume.create("scratch", pattern(4000), :minutes, start)
      volume.delete("scratch", start)
    }

    volume.create("staged", "x", :hours, start)
    expect volume.open_zones().map(it => it.class) == [:minutes, :hours]
    expect volume.counters() == Counters { written: 280_002, copied: 0, closed_early: 1 }
  }
}
