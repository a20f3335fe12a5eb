// A drive whose zones aren't those that it was formatted with is corrupt, and is left as it was.

import zonefiles { Volume }
import zonefiles/drive { Drive, Geometry, ZoneId }
import zonefiles/simulated { SimulatedDrive }

const start = Moment.epoch()
const formatted = Geometry { zone_count: 32, zone_size: 1024, max_open: 3 }

with Drive = SimulatedDrive(formatted)

// Copies as much of each zone as fits to a new drive, and closes those that were closed.
fn copy_to(shape: Geometry) -> SimulatedDrive {
  var target = SimulatedDrive(shape)
  for number in 0..min(shape.zone_count, Drive.geometry().zone_count) {
    zone = ZoneId(number)
    :done(state) = Drive.report(zone) else panic("the power is on")
    var bytes = List.filled(min(state.written, shape.zone_size), u8(0))
    if bytes.is_empty() { continue }

    expect Drive.read(zone, 0, edit bytes) is :done
    with Drive = edit target {
      expect Drive.write(zone, 0, bytes) is :done
      if state.is_closed and bytes.size < shape.zone_size { expect Drive.close(zone) is :done }
    }
  }

  target
}

fn expect_corrupt(take drive: SimulatedDrive) {
  // Any change that's sent now cuts the power.
  drive.cut_power_after(0, :nothing)
  with Drive = edit drive { expect Volume.mount() fails :corrupt }
  expect drive.has_power() and drive.violations.is_empty()
}

// With 35 files, the checkpoint takes more than one zone.
test "a drive that's copied to larger zones is corrupt, and one with the same zones mounts" {
  var volume = Volume.format(8)
  for i in 0..each(3, 35) { volume.create("raw/{i}", "beam", :days, start) }
  for _ in 0..300 { volume.replace("x", "", :days, start) }

  expect_corrupt(copy_to(Geometry { ..formatted, zone_size: each(1025, 2048) }))
  with Drive = copy_to(formatted) {
    copied = Volume.mount()
    expect copied.list() == volume.list()
    for path in copied.list("raw/") { expect copied.read(path) == "beam".bytes }
  }
}

test "a blank drive isn't formatted, whatever its zones" {
  shape = Geometry { ..formatted, zone_count: each(1, 2, 32), zone_size: each(1, 1024, 1025, 2048) }
  with Drive = SimulatedDrive(shape) { expect Volume.mount() fails :not_formatted }
}
