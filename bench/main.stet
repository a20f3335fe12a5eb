// Prints how much is copied in the laboratory's year, and how fast the package is.

import zonefiles { Volume }
import zonefiles/drive { Drive, Geometry }
import zonefiles/simulated { SimulatedDrive }
import ./hollow { HollowDrive }
import ./lab { Advice, Plan }

fn print_copying() {
  Console.print("Bytes copied for every 100 written, in a year on a 1 TiB drive")
  Console.print("peak fill open limit   no hints  raw hints  corrected")
  for fill in [0.7, 0.85] {
    for max_open in [3, 4, 5, 7] {
      var cells = "", peak = 0
      for advice in Advice.all {
        with Drive = HollowDrive.terabyte(max_open) {
          var volume = Volume.format()
          outcome = lab.run(edit volume, Plan { advice, fill, file_size: 64 << 20 })
          cells.add(outcome.percent_copied().to_fixed(1).pad_start(11))
          peak = 100 * outcome.peak_live / volume.usage().capacity
        }
      }

      Console.print("{"{peak}%".pad_start(9)}{"{max_open}".pad_start(11)}{cells}")
    }
  }
}

fn timed<E>(label: Str, work: fn() fails E) fails E {
  start = Clock.monotonic()
  work()
  Console.print("{label}: {(Clock.monotonic() - start).ms()} ms")
}

fn time_many_files() {
  count = 1_000_000
  bytes = List.filled(1 << 20, u8(7))
  now = Moment.epoch()
  with Drive = HollowDrive.terabyte(5) {
    var volume = Volume.format()
    timed("create a million files of 1 MiB in one folder, not counting their bytes", () => {
      for i in 0..count { volume.create("raw/{i}", bytes, :days, now + 1s * i) }
    })

    timed("mount them", () => { volume = Volume.mount() })
    timed("delete them", () => {
      for i in 0..count { volume.delete("raw/{i}", now + 1s * (count + i)) }
    })
  }
}

fn time_bytes() {
  var bytes = List.filled(1 << 20, u8(7))
  with Drive = SimulatedDrive(Geometry { zone_count: 16, zone_size: 256 << 20, max_open: 5 }) {
    var volume = Volume.format()
    volume.create("run", "", :days, Moment.epoch())
    timed("append 2 GiB to a simulated drive", () => {
      for _ in 0..2048 { volume.append("run", bytes, Moment.epoch()) }
    })

    timed("read it", () => {
      for i in 0..2048 { _ = volume.read_at("run", i << 20, edit bytes) }
    })
  }
}

fn main() {
  print_copying()
  time_many_files()
  time_bytes()
}
