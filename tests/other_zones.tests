// A drive whose zones aren't those that it was formatted with is corrupt, and is left as it was.

import zonefiles { Volume }
import zonefiles/drive { Drive, Geometry, ZoneId }
import zonefiles/simulated { Progress, SimulatedDrive }
import ./helpers { start }

const formatted = Geometry { zone_count: 32, zone_size: 1024, max_open: 3 }

with Drive = SimulatedDrive(formatted)

// Copies as much of each zone as fits to a new drive, and closes those that were closed.
fn copy_to(shape: Geometry) -> SimulatedDrive {
  var target = SimulatedDrive(shape)
  for number in 0..min(shape.zone_count, Drive.geometry().zone_count) {
    zone = ZoneId(number)
    :done(state) = Drive.report(zone) else panic("the power is on")
    var bytes = List.filled(min(state.written, shape.zone_size), u8(0))
    if bytes.is_empty() { continue }

    expect Drive.read(zone, 0, edit bytes) is :done
    with Drive = edit target {
      expect Drive.write(zone, 0, bytes) is :done
      if state.is_closed and bytes.size < shape.zone_size { expect Drive.close(zone) is :done }
    }
  }

  target
}

fn expect_corrupt(take drive: SimulatedDrive) {
  // Any change that's sent now cuts the power.
  drive.cut_power_after(0, :nothing)
  with Drive = edit drive { expect Volume.mount() fails :corrupt }
  expect drive.has_power() and drive.violations.is_empty()
}

// With 35 files, the checkpoint takes more than one zone.
test "a drive that's copied to larger zones is corrupt, and one with the same zones mounts" {
  var volume = Volume.format(8)
  for i in 0..each(3, 35) { volume.create("raw/{i}", "beam", :days, start) }
  for _ in 0..300 { volume.replace("x", "", :days, start) }

  expect_corrupt(copy_to(Geometry { ..formatted, zone_size: each(1025, 2048) }))
  with Drive = copy_to(formatted) {
    copied = Volume.mount()
    expect copied.list() == volume.list()
    for path in copied.list("raw/") { expect copied.read(path) == "beam".bytes }
  }
}

// With the smallest of these, not even a frame's header fits in a zone.
type Exponent = Int where 3 <= it <= 10

// Each half of its journal has 4,096 bytes, and files have four zones.
fn drive_with(exponent: Exponent, files: u8, changes: u8) -> SimulatedDrive {
  journal_zones = 4096 >> exponent
  var drive = SimulatedDrive(Geometry {
    zone_count: 2 * journal_zones + 5,
    zone_size: 1 << exponent,
    max_open: 3,
  })

  with Drive = edit drive {
    var volume = Volume.format(journal_zones)
    for i in 0..files % 12 {
      volume.create("{"r".repeat(files % 64)}{i}", "b", :days, start)
    }

    for _ in 0..changes { volume.replace("x", "", :days, start) }
  }

  drive
}

// A copy needs the first zone of each half, and if it's cut short, the first 32 bytes of that.
test "whatever a drive holds, it's corrupt with any other size or number of zones" (
  exponent: Exponent,
  files: u8,
  changes: u8,
  other: u16,
) {
  with Drive = drive_with(exponent, files, changes) {
    own = Drive.geometry()
    counts = [2, 2 + other % own.zone_count, own.zone_count, own.zone_count + 1]
    sizes = [32, 32 + other % own.zone_size, own.zone_size, own.zone_size + 1, 1 << 20]
    for zone_count in counts {
      for zone_size in sizes {
        shape = Geometry { ..own, zone_count, zone_size }
        if shape != own { expect_corrupt(copy_to(shape)) }
      }
    }
  }
}

test "a drive that has only its first zone left is corrupt" {
  _ = Volume.format(8)
  expect_corrupt(copy_to(Geometry { ..formatted, zone_count: 1 }))
}

// The call before the format is cut off too, often in the middle of a checkpoint.
test "a format that's cut off leaves the old files, no files or no file system" (
  exponent: Exponent,
  files: u8,
  changes: u8,
  cuts: (u8, Progress, u16, Progress),
) {
  var drive = drive_with(exponent, files, changes)
  var volume = with Drive = edit drive { Volume.mount() }
  paths = volume.list("r")

  // Nothing can follow a torn change, so the next one starts a checkpoint.
  for (allowed, progress) in [(0, Progress.half), (cuts.0 % 4, cuts.1)] {
    drive.restore_power()
    volume = with Drive = edit drive { Volume.mount() }
    drive.cut_power_after(allowed, progress)
    with Drive = edit drive {
      volume.replace("x", "", :days, start) catch :drive_failed {}
    }
  }

  for allowed in [0, 1, 2, cuts.2 % (drive.shape.zone_count + 16)] {
    var cut = copy drive
    cut.cut_power_after(allowed, cuts.3)
    with Drive = edit cut {
      _ = Volume.format(4096 >> exponent) catch :drive_failed {}
    }

    cut.restore_power()
    with Drive = edit cut {
      volume = Volume.mount() catch :not_formatted { continue }
      expect volume.list("r") == paths or volume.list().is_empty()
    }
  }
}

test "a blank drive isn't formatted, whatever its zones" {
  shape = Geometry { ..formatted, zone_count: each(1, 2, 32), zone_size: each(1, 1024, 1025, 2048) }
  with Drive = SimulatedDrive(shape) { expect Volume.mount() fails :not_formatted }
}
