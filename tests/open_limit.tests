// A drive whose open limit has changed is unsuitable, and isn't damaged.

import zonefiles { Error, Lifetime, Volume }
import zonefiles/drive { Drive, Geometry, ZoneState }
import zonefiles/simulated { Progress, SimulatedDrive }
import ./helpers { OpenLimit, changes_sent, start }

const formatted = Geometry { zone_count: 64, zone_size: 1 << 20, max_open: 5 }

with Drive = SimulatedDrive(formatted)

// The same drive, which now gives another geometry.
type Reshaped { shape: Geometry }

Reshaped is Drive {
  forward report, read, write, close, erase

  fn geometry(self) -> Geometry { @shape }
}

fn mount_as(shape: Geometry) -> Volume {
  with Drive = Reshaped { shape } { Volume.mount() }
}

test "a drive with another open limit is refused untouched, and mounts once the limit is back" {
  var volume = Volume.format(1)
  volume.create("a", "beam", :days, start)
  sent = changes_sent()
  expect mount_as(Geometry { ..formatted, max_open: each(4, 6) }) fails :unsuitable_drive
  expect sent > 0 and changes_sent() == sent
  expect mount_as(formatted).read("a") == "beam".bytes
}

expect "{Error.unsuitable_drive}".contains("open limit")

// The new limit may be below the number of zones that are open, or too low for any file system. The
// last call is cut off, so that a mount has something to clear up.
test "whatever a sound drive holds, it mounts with its own open limit, and is unsuitable with others" (
  own_limit: OpenLimit,
  files: List<(u8, Lifetime)>,
  changes: u8,
  progress: Progress,
) {
  shape = Geometry { zone_count: 24, zone_size: 1024, max_open: own_limit }
  var drive = SimulatedDrive(shape)
  var volume = with Drive = edit drive { Volume.format(4) }
  with Drive = edit drive {
    for i, (size, hint) in files {
      if i >= 8 { volume.delete("{i - 8}", start) }
      volume.create("{i}", List.filled(size, size), hint, start)
    }
  }

  drive.cut_power_after(changes % 2, progress)
  with Drive = edit drive {
    expect volume.create("last", "beam", :days, start) fails :drive_failed
  }

  drive.restore_power()

  // Any change that's sent now cuts the power.
  drive.cut_power_after(0, :nothing)
  for max_open in [0, 1, 2, 3, 4, 5, 6, 7, 8, 1 << 56].filter(it => it != own_limit) {
    with Drive = edit drive {
      expect mount_as(Geometry { ..shape, max_open }) fails :unsuitable_drive
    }
  }

  expect drive.has_power()
  drive.restore_power()
  with Drive = edit drive {
    volume = mount_as(shape)
    for i, (size, _) in files {
      if i >= files.size - 8 { expect volume.read("{i}") == List.filled(size, size) }
    }
  }
}

test "a drive is unsuitable even if it has more zones open than its lowered limit allows" {
  var volume = Volume.format(1)
  for class in Lifetime.all[..4] { volume.create(class.name, "beam", class, start) }
  expect Drive.open_count == 5
  expect mount_as(Geometry { ..formatted, max_open: 4 }) fails :unsuitable_drive
}

test "a drive that has too many zones open for any other reason has failed" {
  if each(false, true) { _ = Volume.format(1) }

  // Either the journal's zones are reported truly, or it seems to have no checkpoint.
  :done(first) = Drive.report(0) else panic("the power is on")
  states =
    [each(first, ZoneState { written: 1 }), ZoneState {}] + List.filled(6, ZoneState { written: 1 })
  for state in states { Drive.report.answer_next(:done(state)) }
  expect Volume.mount() fails :drive_failed
}

test "a journal for other zones is corrupt, whatever the open limit" {
  var volume = Volume.format(1)
  for class in Lifetime.all[..each(0, 4)] { volume.create(class.name, "beam", class, start) }
  shape =
    each(Geometry { ..formatted, zone_count: 63 }, Geometry { ..formatted, zone_size: 1 << 19 })
  expect mount_as(Geometry { ..shape, max_open: each(4, 5, 6) }) fails :corrupt
}

test "a damaged journal is corrupt, whatever the open limit" {
  _ = Volume.format(1)
  expect Drive.write(0, Drive.bytes_written, List.filled(100, 7)) is :done
  expect mount_as(Geometry { ..formatted, max_open: each(4, 5, 6) }) fails :corrupt
}
