// Prints how much is copied in the laboratory's year, and how fast the package is.

import zonefiles { Volume }
import zonefiles/drive { Drive, Geometry }
import zonefiles/simulated { SimulatedDrive }
import ./hollow { HollowDrive }
import ./lab { Advice, Layout, Plan }

fn print_copying() {
  Console.print("Bytes copied for every 100 written, in a year on a 1 TiB drive")
  Console.print("peak fill open limit   no hints  raw hints  corrected")
  for fill in [0.7, 0.85] {
    for max_open in [3, 4, 5, 7] {
      var cells = "", peak = 0
      for advice in Advice.all {
        with Drive = HollowDrive.terabyte(max_open) {
          var volume = Volume.format()
          outcome = lab.run(edit volume, Plan { advice, fill, file_size: 64 << 20 })
          cells.add(outcome.percent_copied().to_fixed(1).pad_start(11))
          peak = 100 * outcome.peak_live / volume.usage().capacity
        }
      }

      Console.print("{"{peak}%".pad_start(9)}{"{max_open}".pad_start(11)}{cells}")
    }
  }
}

fn print_layouts() {
  Console.print("The same with corrected hints, at the higher fill and an open limit of 5")
  Console.print("folders             one hint  raw hints")
  for layout in Layout.all {
    var cells = ""
    for has_one_hint in [true, false] {
      plan = Plan {
        advice: :corrected_hints,
        fill: 0.85,
        file_size: 64 << 20,
        layout,
        has_one_hint,
      }

      with Drive = HollowDrive.terabyte(5) {
        var volume = Volume.format()
        cells.add(lab.run(edit volume, plan).percent_copied().to_fixed(1).pad_start(11))
      }
    }

    Console.print("{layout.example.pad_end(17)}{cells}")
  }
}

fn timed<E>(label: Str, work: fn() fails E) fails E {
  start = Clock.monotonic()
  work()
  Console.print("{label}: {(Clock.monotonic() - start).ms()} ms")
}

fn time_many_files(place: Str, path_of: fn(Int) -> Text) {
  count = 1_000_000
  bytes = List.filled(1 << 20, u8(7))
  now = Moment.epoch()
  with Drive = HollowDrive.terabyte(5) {
    var volume = Volume.format()
    timed("create a million files of 1 MiB in {place}, not counting their bytes", () => {
      for i in 0..count { volume.create(path_of(i), bytes, :days, now + 1s * i) }
    })

    timed("mount them", () => { volume = Volume.mount() })
    timed("delete them", () => {
      for i in 0..count { volume.delete(path_of(i), now + 1s * (count + i)) }
    })
  }
}

fn time_bytes() {
  var bytes = List.filled(1 << 20, u8(7))
  with Drive = SimulatedDrive(Geometry { zone_count: 16, zone_size: 256 << 20, max_open: 5 }) {
    var volume = Volume.format()
    volume.create("run", "", :days, Moment.epoch())
    timed("append 2 GiB to a simulated drive", () => {
      for _ in 0..2048 { volume.append("run", bytes, Moment.epoch()) }
    })

    timed("read it", () => {
      for i in 0..2048 { _ = volume.read_at("run", i << 20, edit bytes) }
    })
  }
}

fn main() {
  print_copying()
  print_layouts()
  time_many_files("one folder", i => "raw/{i}")
  time_many_files("a folder each, all in one series", i => "raw/run-{i}/a")
  time_bytes()
}
