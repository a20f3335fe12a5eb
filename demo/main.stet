// Each hour, a detector writes a raw file that's deleted three hours later, and a summary that's
// kept. Both are hinted to last for years.

import zonefiles { Volume }
import zonefiles/drive { Drive, Geometry }
import zonefiles/simulated { SimulatedDrive }

fn main() {
  with Drive = SimulatedDrive(Geometry { zone_count: 32, zone_size: 1 << 20, max_open: 4 }) {
    var volume = Volume.format()
    start = Clock.now()
    for hour in 0..500 {
      now = start + 1h * hour
      volume.create("raw/{hour}", List.filled(400_000, u8(1)), :years, now)
      volume.create("summary/{hour}", "run {hour}: ", :years, now)
      volume.append("summary/{hour}", "no anomalies", now)
      if hour >= 3 { volume.delete("raw/{hour - 3}", now) }
    }

    counters = volume.counters()
    Console.print("wrote {counters.written} bytes, and copied {counters.copied}")

    // Everything is on the drive already, so there's nothing to unmount.
    volume = Volume.mount()
    for path in ["raw/499", "summary/499"] {
      info = volume.info(path, start + 499h) else panic("it was just written")
      Console.print("{path} was hinted {info.hint}, and placed with {info.lifetime}")
    }

    Console.print(volume.read("summary/7").utf8_lossy())
  }
}
