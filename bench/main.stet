// Prints how much is copied in the laboratory's year, with and without hints.

import zonefiles { Volume }
import zonefiles/drive { Drive, Geometry }
import zonefiles/simulated { SimulatedDrive }
import ./lab { Advice, Plan }

const zone_size = 256 << 10

fn main() {
  Console.print("Bytes copied for every 100 written")
  Console.print("peak fill  open limit  no hints  raw hints  corrected")
  for fill in [0.7, 0.85] {
    for max_open in [3, 4, 5, 6, 7] {
      var cells = "", peak = 0
      for advice in Advice.all {
        with Drive = SimulatedDrive(Geometry { zone_count: 256, zone_size, max_open }) {
          var volume = Volume.format(journal_zones: 10)
          outcome = lab.run(edit volume, Plan { advice, fill, file_size: zone_size / 16 })
          cells.add(outcome.percent_copied().to_fixed(2).pad_start(11))
          peak = 100 * outcome.peak_live / volume.usage().capacity
        }
      }

      Console.print("{"{peak}%".pad_start(9)}{"{max_open}".pad_start(11)}{cells}")
    }
  }
}
