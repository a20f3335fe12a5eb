// Runs the laboratory's work with a mount for each run, and checks that it copies and closes about
// as much as with none. The drive is small, since each mount replays its journal.

import zonefiles { Volume }
import zonefiles/drive { Drive, Geometry }
import ../bench/hollow { HollowDrive }
import ../bench/lab { Outcome, Plan }

fn outcome_of(mounts_for_each_run: Bool) -> Outcome {
  with Drive = HollowDrive(Geometry { zone_count: 1024, zone_size: 64 << 10, max_open: 4 }) {
    var volume = Volume.format()
    plan = Plan {
      advice: :corrected_hints,
      fill: 0.9,
      file_size: 32 << 10,
      days: 240,
      mounts_for_each_run,
    }

    lab.run(edit volume, plan)
  }
}

fn main() -> u8 {
  (mounted, plain) = (outcome_of(true).counters, outcome_of(false).counters)
  Console.print("{mounted} with mounts, and {plain} without")
  copies_as_little = mounted.copied <= plain.copied * 11 / 10
  if copies_as_little and mounted.closed_early <= plain.closed_early * 11 / 10 { 0 } else { 1 }
}
