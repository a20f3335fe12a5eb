// Runs the laboratory's year on a terabyte, and checks that little is copied.

import zonefiles { Volume }
import zonefiles/drive { Drive }
import ../bench/hollow { HollowDrive }
import ../bench/lab { Advice, Layout, Plan }

fn percent_copied(advice: Advice, max_open: Size, layout: Layout = :flat) -> F64 {
  with Drive = HollowDrive.terabyte(max_open) {
    var volume = Volume.format()
    outcome = lab.run(edit volume, Plan { advice, fill: 0.7, file_size: 128 << 20, layout })
    if Volume.mount().usage() != volume.usage() { panic("a mount finds the files that there were") }
    outcome.percent_copied()
  }
}

fn main() -> u8 {
  raw = percent_copied(:raw_hints, 5)
  corrected = percent_copied(:corrected_hints, 5)
  scarce = percent_copied(:corrected_hints, 4)
  Console.print("percent copied: {raw} by raw hints, {corrected} corrected, {scarce} with 4 open")
  for layout in [Layout.run_last, Layout.run_first] {
    by_series = percent_copied(:corrected_hints, 5, layout)
    Console.print("{by_series} in folders like {layout.example}")
    if by_series >= 1.0 { return 1 }
  }

  if corrected < 1.0 and scarce < 3.5 and raw > 3.0 * corrected { 0 } else { 1 }
}
