// A drive whose open limit has changed is unsuitable, and isn't damaged.

import zonefiles { Volume }
import zonefiles/drive { Drive, Geometry }
import zonefiles/simulated { SimulatedDrive }

const start = Moment.epoch()
const formatted = Geometry { zone_count: 64, zone_size: 1 << 20, max_open: 5 }

with Drive = SimulatedDrive(formatted)

// The same drive, which now gives another geometry.
type Reshaped { shape: Geometry }

Reshaped is Drive {
  forward report, read, write, close, erase

  fn geometry(self) -> Geometry { @shape }
}

fn mount_as(shape: Geometry) -> Volume {
  with Drive = Reshaped { shape } { Volume.mount() }
}

fn changes_sent() -> Int {
  Drive.write.calls.size + Drive.close.calls.size + Drive.erase.calls.size
}

test "a drive with another open limit is refused untouched, and mounts once the limit is back" {
  var volume = Volume.format(1)
  volume.create("a", "beam", :days, start)
  sent = changes_sent()
  expect mount_as(Geometry { ..formatted, max_open: each(4, 6) }) fails :unsuitable_drive
  expect sent > 0 and changes_sent() == sent
  expect mount_as(formatted).read("a") == "beam".bytes
}
